# Notes

## Rules that must always hold
1. No list takes longer than its loading screen's allowance, at the times that are charged.
2. A piece that several shaders share is charged only once in a list.
3. Variants merge only when they differ in settings that were declared irrelevant.
4. A shader from an outdated build never enters a current list. Each variant in a list stands for one that was reported for the current build, or for a lender where its shader is unchanged, and so is the current build's own.
5. No stutter is hidden. Each merged variant that a screen's levels were seen to use, and each of a shader that's pinned to it, is in its list or among its stutters. That includes what a lender saw, unless the shader is gone. No list has an untimed variant, and no variant has two lines in a plan.
6. In a list, every pinned variant comes before every other. No pin outlives its screen.
7. A player counts once toward any chance, however many levels or next screens they pass through. In a screen's own levels, a merged variant is at least as likely as each of its members, and `stutter_after` is at least any stutter's `time` multiplied by its `chance`, apart from rounding.
8. What a piece, or a reported variant's own time, is charged is a timing that was really sent for it on that hardware class, for the current build or for something unchanged in a lender. It's never below the usual time in the build that it's taken from.
9. A report that got `OK` is never lost, and one that's sent again never counts twice, in a sample or anywhere else.
10. No declaration changes a report. Take back a build's lenders, a pin or a screen, and the plans, STATUS and the quotas are as if it had never been declared.
11. Only a graphics programmer can read a list, or change the build, a screen, what's irrelevant, a fingerprint, a build's lenders or a pin.

## Other rules
These are the ones that neither SPEC.md nor README.md gives.

The owner has decided these:
- Names of builds aren't compared, so going back to an earlier build is allowed.
- No list relies on an earlier screen's, since a player can reach any screen from a saved game. So each list is costed as if nothing were compiled yet, and its `stutter` lines take no credit for what an earlier screen may have prepared.
- No stutter is too rare to be prepared if there's room, so to load faster, lower the allowance. A rare one in the screen's own levels even comes before a sure one behind the next screen.
- PIN and SCREEN aren't refused for a pinned variant that doesn't fit or is untimed.
- A level that's played before any screen, such as a menu, is in no plan. Give it a screen with an allowance of 0 to see its stutters.
- A streamed level's chances are over all its visitors, whichever screen they came from.

These follow from the design:
- Reports are accepted for any build, so one can be played before it's made current, or after.
- Routes come from sessions on all hardware. Compile times and first uses come only from the hardware class that's asked about.
- Screens and irrelevant settings carry over from build to build, and a screen has one allowance for all hardware.
- A lender needn't have any reports or fingerprints, and needn't be older than the build that borrows from it.
- A TIME is a report of its shader, so a lender counts and lends a shader that it only timed, and a shader that the current build only timed isn't gone. A pin isn't a report or a fingerprint, so it doesn't keep a shader from being gone.
- A piece's timings that an unchanged shader lends apply to every variant that has the piece, even one of a new or changed shader.
- If one report names a piece twice, those are two times from its session, in that order.
- A chance is a share of sessions, so a player who's still playing counts as having stopped where they are.
- What a session is worth is compared before any rounding, so 66.67% over two sessions ties with 100% over three.
- A chance that falls halfway between two that a line can show goes the way of the nearest 64-bit float. So 3.125% is shown as 3.13%, but 1.005% as 1.00%.
- Of two variants that would save the same stutter, or the same but for a few millionths of rounding, which one is prepared can depend on the order of their levels, and so on their names.
- A plan looks only one screen ahead. Its spare time goes to a next screen's pinned variant only if that screen's list leaves it out and its levels were seen to use it, and that line has no `pinned=yes`.
- A plan is made from the data as it was when work on it began, and names that build.
- A connection that's silent for an hour is closed.
