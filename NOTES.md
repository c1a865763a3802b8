# Notes

## Open questions
SPEC.md is a short brief. These are the guesses that the owner is likeliest to want changed.

- **Which compile time counts?** The slowest that any machine of the hardware class has reported, so that a list fits on all of them. One freak measurement therefore stays until the next build.
- **Which builds are outdated?** All but the one that a programmer last declared current. Names of builds aren't compared, so going back to an earlier build is allowed.
- **May a list rely on an earlier screen's?** No. A player can reach any screen from a saved game, so each list is costed as if nothing were compiled yet.
- **Should a list cover a player who starts there from a saved game?** Only if testers start there too. Only first uses are reported, so a shader that everyone met in the hub isn't in the cave's plan, even if the cave draws it. Likewise, a streamed level's chances are over all its visitors, whichever screen they came from. The alternative is to have machines report a variant once in each level.
- **What about a level that's played before any screen,** such as a menu? Its stutters are in no plan. Give it a screen with an allowance of 0 to see them. The alternative is for STATUS to list such levels.
- **Is a time of 0 believed?** Yes, even if it's the only time that a piece was ever reported with, as it would be from a warm driver cache. The alternative is to refuse such a report, or keep the variant out of lists.
- **Are test machines trusted?** Yes. One can use up the quotas that all share, and its reports can only be removed with the whole build. The alternative is a quota and a FORGET for each sender.
- **Is a rare stutter worth any loading time?** Yes, if the allowance has room once the likelier ones are in. To load faster, lower the allowance. A rare one in the screen's own levels even comes before a sure one behind the next screen.

## Rules that must always hold
1. No list takes longer than its loading screen's allowance.
2. A piece that several shaders share is charged only once in a list.
3. Variants merge only when they differ in settings that were declared irrelevant.
4. A shader from an outdated build never enters a current list.
5. No stutter is hidden: what a screen's levels were seen to use is either in its list or among the stutters that remain.
6. A report that got `OK` is never lost, and one that's sent again never counts twice.
7. Only a graphics programmer can read a list, or change the build, an allowance or what's irrelevant.

## Other rules
- Reports are accepted for any build, so one can be played before it's made current, or after.
- A sender is the name that its token has in TESTERS or PROGRAMMERS, so machines that share a name have to call their sessions different things.
- Routes come from the current build's sessions on all hardware. Compile times and first uses come only from the hardware class that's asked about.
- Screens and irrelevant settings carry over from build to build, and a screen has one allowance for all hardware. A screen can't be removed, but its allowance can be 0.
- A merged variant costs the slowest own time of its members, plus every piece that any of them was reported with.
- A chance is a share of sessions, so a player who returns to a level counts once, and one who's still playing counts as having stopped there.
- A player who needs a merged variant or a piece in several of a screen's levels counts only in the first of them that the plan lists.
- A plan looks only one screen ahead. Its `stutter` lines are for its own levels, and take no credit for what an earlier screen may have prepared.
- Spare time is planned from the likeliest next screens first, with a fixed amount of work: about 80 screens of 50,000 variants each, or 15 of 250,000. The rest still get a `next` line, but nothing is prepared for them.
- A plan is made from the data as it was when work on it began, and names that build.
- Two queries are worked on at once. Another waits up to a minute, and then gets `ERR busy`.
- If a FORGET is cut short, STATUS shows the build as `forgetting`, and it can't be reported to or made current until another FORGET finishes.
- A connection that's silent for an hour is closed.
