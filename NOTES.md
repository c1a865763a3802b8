# Notes

## Open questions
SPEC.md is a short brief. These are the guesses that the owner is likeliest to want changed.

- **Which compile time counts?** The slowest that any machine of the hardware class has reported, so that a list fits on all of them. One freak measurement therefore stays until the next build.
- **Which builds are outdated?** All but the one that a programmer last declared current. Names of builds aren't compared, so going back to an earlier build is allowed.
- **May a list rely on an earlier screen's?** No. A player can reach any screen from a saved game, so each list is costed as if nothing were compiled yet.
- **Is a rare stutter worth any loading time?** Yes, if the allowance has room once the likelier ones are in. To load faster, lower the allowance.

## Rules that must always hold
1. No list takes longer than its loading screen's allowance.
2. A piece that several shaders share is charged only once in a list.
3. Variants merge only when they differ in settings that were declared irrelevant.
4. A shader from an outdated build never enters a current list.
5. No stutter is hidden: what a screen's levels were seen to use is either in its list or among the stutters that remain.
6. A report that got `OK` is never lost, and one that's sent again never counts twice.
7. Only a graphics programmer can read a list, or change the build, an allowance or what's irrelevant.
