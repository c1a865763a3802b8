# Notes

## Open questions
None.

## Rules that must always hold
1. No list takes longer than its loading screen's allowance, at the times that are charged.
2. A piece that several shaders share is charged only once in a list.
3. Variants merge only when they differ in settings that were declared irrelevant.
4. A shader from an outdated build never enters a current list. Each variant in a list stands for one that was reported for the current build, or for a lender where its shader is unchanged, and so is the current build's own.
5. No stutter is hidden: what a screen's levels were seen to use is either in its list or among the stutters that remain. That includes what a lender saw, unless the shader is gone.
6. A report that got `OK` is never lost, and one that's sent again never counts twice, in a sample or anywhere else.
7. Only a graphics programmer can read a list, or change the build, a screen, what's irrelevant, a fingerprint, a build's lenders or a pin.
8. No list has an untimed variant, and one that a screen's levels use is always among its stutters.
9. What a piece, or a reported variant's own time, is charged is a timing that was really sent for it on that hardware class, for the current build or for something unchanged in a lender. It's never below the usual time in the build that it's taken from.
10. Borrowing changes no report. Take it back, and the plan is as if nothing had been borrowed.
11. In a list, every pinned variant comes before every other, and no variant appears twice.
12. Pins change no report. Take them back, and the plans are as if there had been none.
13. A player counts once toward any chance, however many levels or doors they pass through.
14. In a screen's own levels, a merged variant is at least as likely as each of its members, and `stutter_after` is at least any stutter's `time` multiplied by its `chance`, apart from rounding.
15. Every merged variant of a pinned shader is either in its screen's list or among its stutters, once.
16. Removing a screen changes no report, and no pin outlives its screen. Plans, STATUS and the quota are then as if it had never been declared.

## Other rules
The owner has decided these:
- A time of 0 means "not measured". A merged variant is untimed if none of its members has a timing of its own, or if any of its pieces has none.
- The time charged is the slowest timing that's at most twice the usual time, which is the middle of the first nine sessions' first timings. README.md has the whole rule.
- A time that was saved before samples were kept is never a freak, and isn't in the sample. A saved 0 is no timing.
- A report from before samples were kept joins one, once, if it's sent again. Old data doesn't say who sent its time, so such a repeat can't be told from a session's first timing.
- Each build keeps its own samples, and a charge comes from one of them: the first with three timings, or else the first with any. The current build is tried before its lenders.
- Fingerprints are trusted. A lender's shader is unchanged if both builds have the same fingerprint for it, gone if the current build has neither a fingerprint nor a report of it on that hardware class, and otherwise changed.
- Every build is outdated but the one that a programmer last declared current. Names of builds aren't compared, so going back to an earlier build is allowed.
- No list relies on an earlier screen's. A player can reach any screen from a saved game, so each list is costed as if nothing were compiled yet.
- A screen's list starts with the merged variants of the shaders that are pinned to it, whether or not anyone met them in its levels. Pins are for every build and hardware class.
- A pinned variant that doesn't fit or is untimed is left out of the list, and later ones are still tried. PIN and SCREEN aren't refused for it.
- Rare stutters fill spare time, once the pinned variants and the likelier stutters are in. To load faster, lower the allowance. A rare one in the screen's own levels even comes before a sure one behind the next screen.
- A level that's played before any screen, such as a menu, is in no plan. Give it a screen with an allowance of 0 to see its stutters.
- Test machines are trusted. One can use up the quotas that all share, and its reports can only be removed with the whole build.
- A sender is the name that its token has in TESTERS or PROGRAMMERS, so machines that share a name share session names.
- Only first uses are reported, so a shader that everyone met in the hub isn't in the cave's plan unless it's pinned there, even if the cave draws it. Likewise, a streamed level's chances are over all its visitors, whichever screen they came from.

These follow from the design:
- Reports are accepted for any build, so one can be played before it's made current, or after.
- Routes come from the sessions of the current build and its lenders, on all hardware. Compile times and first uses come only from the hardware class that's asked about.
- A lender needn't have any reports or fingerprints, and needn't be older than the build that borrows from it.
- A TIME is a report of its shader, so a lender counts and lends a shader that it only timed, and a shader that the current build only timed isn't gone.
- A piece's timings that an unchanged shader lends apply to every variant that has the piece, even one of a new or changed shader.
- A time that was saved before samples were kept counts as a timing when a build is chosen for a charge, but not toward the three.
- Screens and irrelevant settings carry over from build to build, and a screen has one allowance for all hardware.
- A merged variant costs the slowest own time that any of its members is charged, plus every piece that any of them was reported with.
- If one report names a piece twice, those are two times from its session, in that order.
- A chance is a share of sessions, so a player who returns to a level counts once, and one who's still playing counts as having stopped there.
- What a session is worth is compared before any rounding, so 66.67% over two sessions ties with 100% over three.
- Of two variants that would save the same stutter, or the same but for a few millionths of rounding, which one is prepared can depend on the order of their levels, and so on their names.
- Pinned variants are ranked by their chances to two decimal places, so one that's rare enough to show 0.00% ties with one that nobody used.
- A pin isn't a report or a fingerprint, so it doesn't keep a lender's shader from being gone.
- A pin is for its own screen. An earlier screen's spare time goes to a pinned variant only if the next screen's list leaves it out and that screen's levels were seen to use it, and that line has no `pinned=yes`.
- A plan looks only one screen ahead. Its `stutter` lines are for its own levels, and take no credit for what an earlier screen may have prepared.
- Spare time is planned from the likeliest next screens first, with a fixed amount of work: about 80 screens of 50,000 variants each, or 15 of 250,000. Their pinned variants count toward that. The rest still get a `next` line, but nothing is prepared for them.
- A plan is made from the data as it was when work on it began, and names that build.
- Two queries are worked on at once. Another waits up to a minute, and then gets `ERR busy`.
- If a FORGET is cut short, STATUS shows the build as `forgetting`, and it can't be reported to, made current or named in SHADER or BORROW until another FORGET finishes. Until then, STATUS also shows what's left of its own fingerprints and lenders.
- A connection that's silent for an hour is closed.
