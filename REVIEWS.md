# Reviews

## 2027-01-09, at b10a764
**No bug was found.** All of this was tried on the built server.

- **Plans.** About 28,000 plans from 706 random histories agreed with a separate model, written from README.md and NOTES.md. The histories mixed every kind of write with freaks, zeros, repeats, odd names such as `-` and `PLAN`, and kills. The model checked times, chances, routes, pins, what's borrowed, and that nothing more would fit. It didn't check the greedy order.
- **Input and access.** Strangers, a test machine sending each programmer's request, a line cut short, malformed numbers and lists, and a report with the longest names, settings and pieces.
- **Races and restarts.** Sixteen callers sending the same reports and pins, kills and shutdowns under load, a kill during a lender's FORGET and then three FORGETs at once, and a second server on one folder. No report that got `OK` was lost or counted twice.
- **Limits.** The quotas of one build's sessions, and of variants, pieces, screens and pins. A current build that has filled the memory can still be replaced and forgotten. Plans that run out of memory don't disturb reports.
- **Size.** With 10,000 sessions, the slowest plan took 26 s. A million variants in one level, reported by the last of those sessions, took 5.7 GB, against README.md's 1.7 GB.
- **The data folder.** A link to it works. A changed byte, an emptied or missing journal, or one cut short after a clean stop is refused with exit code 4. A journal cut short after a kill opens without its tail, and only the log says so. If the folder is swapped while in use, writes soon get `ERR down`, but one before that got `OK` and wasn't in the new folder. These are the store library's ways.

### For the owner to decide
README.md or NOTES.md names each of these gaps, so none counts as a bug. Each was seen, and could hurt a user. The worst are first.

1. **A pinned shader can drop out of a plan with no line.** Hero (50000) is met only in a menu, and pinned to cave, whose list has it. A new build changes hero's fingerprint and borrows from the old one. Cave's plan now has no `prepare` or `stutter` line, and `stutter_after=0`. The nightly steps only time what has `untimed=`, so they never bring hero back, and a saved game stalls again. With `SCREEN cave 49999`, it vanishes too. Should the plan name a pinned variant that it left out? (NOTES.md, open question 2.)
2. **A list can overrun its screen, though the server was sent times that show it.** None of these plans gives a sign. Should one say when many timings were set aside?
   - Five sessions send a cache hit as 50, and 35 more send the real 500000. The shader is prepared as `time=50`, in an allowance of 1000. README.md says that this lasts "until the next build", but a build that borrows inherits it, until it has three timings of its own.
   - Five machines of a class take 10000 and four take 25000. It's prepared in an allowance of 10000.
   - A fingerprint wrongly stays the same. The lender has three timings of 1000, and the current build has two of 90000. It's charged 1000.
   - The code of hero has changed, and only `q=0` was timed again, at 1000. After `IGNORE hero q`, it's charged 1000, though `q=1` took 90000 in the lender. This is right if the setting really is irrelevant.
3. **A screen can't be removed.** Hub (50000) prepares grass (50000), which everyone needs in the streamed level yard. After a mistaken `SCREEN yard 0`, hub prepares a 10000 shader that half its players need, leaves grass out, and shows `stutter_after=0`. Grass is then only in yard's plan, as a stutter. No request undoes that, in this build or any later one, and a game that drops a loading screen is in the same position. Should there be one?
4. **A build whose fingerprints were never sent looks free of stutter.** After `BORROW 2 1` and `BUILD 2` alone, the plan is empty, with `stutter_after=0` and the lender's `sessions`. The only sign is `gone=` on the `borrowed` line.
5. **A pin can push out the very variant that players need.** Hub (50000) prepares `hero skin=1` (50000, chance 100%). A build machine has also timed `hero skin=0` (10000), which nobody used. After `PIN hub hero`, only `skin=0` is prepared, and `stutter_after` goes from 0 to 50000. The ticket asks for byte order. Should the likeliest go first when not all fit?
6. **New content loses to old.** All three sessions of the current build need `new`, and 6 of a lender's 60 needed `old`. With room for one, `old` is prepared (9.52%), and `new` stutters (4.76%).
7. **Large pins cut looking ahead short, with no sign.** Hub's spare time covered a stutter behind each of 300 next screens. With a shader of 50,000 variants pinned to them all, it covered 100. The plan took 0.1 s, and 99% of the allowance was unused.
8. **Machines that share a token can lose reports.** Two that both call their run `run1` get `OK` for everything, but count as one session, and the second's timing is ignored. Any test machine can also use up a quota that all share, as with the million variants.
