# Reviews

## 2027-01-09, second review, at 6300335
**Two bugs were found.** In both, a plan misjudges what players will need, and prepares the wrong shader with no sign. Each input is for a fresh server, and every write gets `OK`.

Both have since been fixed, and the owner's question 1 is settled.

### Bug 1: spare time counts a player once for each next screen
Two players each leave a hub by both of its doors, which lead to one streamed yard. Both need `sure`, and only one needs `rare`.

    BUILD 1
    SCREEN hub 50000
    SCREEN east 10000
    SCREEN west 10000
    ENTER 1 pc a 1 hub
    ENTER 1 pc a 2 east
    ENTER 1 pc a 3 yard
    ENTER 1 pc a 4 hub
    ENTER 1 pc a 5 west
    ENTER 1 pc a 6 yard
    (the same six ENTERs for session b)
    USE 1 pc a yard sure - 49000 -
    USE 1 pc b yard sure - 49000 -
    USE 1 pc a yard rare - 50000 -
    PLAN hub pc

**The right answer** is `prepare sure - time=49000 chance=100.00% level=yard merged=1`. NOTES.md says that "a chance is a share of sessions, so a player who returns to a level counts once". So `rare` has a chance of 50% and saves 25000, against 49000 for `sure`. The server gives this answer if the players take the east door both times.

**The program** gives `prepare rare - time=50000 chance=100.00% level=yard merged=1`, and every player stalls on `sure`. With ten doors, it does the same for a shader that one player in ten needs.

It also happens with no shared level. Keep those screens, and have five sessions each go hub, east, hub, west. Three use `rock - 50000 -` in east, so rock saves 30000 and should be prepared in both of these cases:
- After `IGNORE water debug`, two of them use `water debug=0 50000 -` in east and `water debug=1 50000 -` in west. Water's chance is 40%, but the list is `prepare water - time=50000 chance=80.00% level=east merged=2`.
- Instead, two of them use `fern - 1000 vs=48000` in east and `moss - 1000 vs=0` in west. The list is fern and moss, which save only 20000.

### Bug 2: a sure stall all but drops out of the expected stutter
The cave's one player goes on to two streamed levels, and needs the piece `vs` in both. Nine other players reach one of those levels from the hub.

    BUILD 1
    SCREEN hub 0
    SCREEN cave 510000
    ENTER 1 pc s0 1 hub
    ENTER 1 pc s0 2 field
    (the same two ENTERs for sessions s1 to s8)
    ENTER 1 pc a 1 cave
    ENTER 1 pc a 2 grotto
    ENTER 1 pc a 3 field
    USE 1 pc a cave drip - 60000 -
    USE 1 pc a grotto moss - 1000 vs=500000
    USE 1 pc a field fern - 1000 vs=0
    PLAN cave pc

**The right answer** prepares moss, and has a `stutter_before` of at least 561000. README.md calls that "the stutter that a player can expect", and the plan itself says that every player needs both moss (501000) and drip (60000). The server gives such an answer before the last USE, and also after it if `field` is called `meadow`. One more first use can't mean less stutter.

**The program** prepares only drip. It says that 51100 of stutter is left, while it lists a certain stall of ten times that:

    OK 7
    list build=1 allowance=510000 time=60000 stutter_before=111100 stutter_after=51100
    level cave chance=100.00% sessions=1
    level field chance=100.00% sessions=10
    level grotto chance=100.00% sessions=1
    prepare drip - time=60000 chance=100.00% level=cave merged=1
    stutter moss - time=501000 chance=100.00% level=grotto merged=1
    stutter fern - time=501000 chance=10.00% level=field merged=1

Two rules in NOTES.md meet here: a player "counts only in the first" level that the plan lists, and "a streamed level's chances are over all its visitors". The plan keeps to both. It's counted as a bug because it contradicts itself, and because a level's name decides the list.

### What else was tried
All of this was on the built server, and showed no other bug.

- **The choice of a list.** In 3,000 random plans of one level, with eight variants and shared pieces, each step took the best rate that fitted, or was a first step that took the largest saving. The lists saved 98.7% of the best possible on average, and 61% at worst.
- **Upgrades.** The three earlier releases (b449828, 5002143 and 0d2aac2) each saved a small playtest, and were stopped or killed. This one gave the same plan and STATUS from their folders. After new writes, each old release refused the folder, and left its data as it was.
- **Failed writes.** With a limit on file size, writes got `ERR full`, at 0.1 s each, and queries went on. Writes worked once it was lifted, and after a kill the rows numbered just those that got `OK`. A disk that's really full wasn't tried.
- **`ERR too_slow` and `ERR busy`.** They came after two minutes and one minute, as documented. A report was accepted meanwhile, the next plan worked, and a shutdown during such a plan took 3 s.
- **Clients.** More silent strangers than the server has file descriptors, 60 wrong tokens before a right one, a 17 MB plan read over 84 s, half a line left waiting, tabs, CRLF, a blank line and one that's too long.

### For the owner to decide
These are besides the first review's eight.

1. **Merging can make a sure stutter look rare.** Take bug 2's routes, with 99 players from the hub. Session a uses `moss q=0` in grotto, which has a chance of 100%, and `moss q=1` in field. After `IGNORE moss q`, the merged moss has a chance of 1%. The same two rules in NOTES.md ask for this. Should a merged variant be at least as likely as each of its members?
2. **A mistaken IGNORE can cost a screen its plan.** A screen has 4,000 streamed levels, each with 100 variants of one shader, and each variant has a piece of its own. Its plan takes 2 s. After an IGNORE that merges them all, it gets `ERR too_slow`, and two such plans at once make STATUS get `ERR busy`. With 1,000 levels it takes 9 s. HEED undoes it.

## 2027-01-09, at b10a764
**No bug was found.** All of this was tried on the built server.

- **Plans.** About 28,000 plans from 706 random histories agreed with a separate model, written from README.md and NOTES.md. The histories mixed every kind of write with freaks, zeros, repeats, odd names such as `-` and `PLAN`, and kills. The model checked times, chances, routes, pins, what's borrowed, and that nothing more would fit. It didn't check the greedy order.
- **Input and access.** Strangers, a test machine sending each programmer's request, a line cut short, malformed numbers and lists, and a report with the longest names, settings and pieces.
- **Races and restarts.** Sixteen callers sending the same reports and pins, kills and shutdowns under load, a kill during a lender's FORGET and then three FORGETs at once, and a second server on one folder. No report that got `OK` was lost or counted twice.
- **Limits.** The quotas of one build's sessions, and of variants, pieces, screens and pins. A current build that has filled the memory can still be replaced and forgotten. Plans that run out of memory don't disturb reports.
- **Size.** With 10,000 sessions, the slowest plan took 26 s. A million variants in one level, reported by the last of those sessions, took 5.7 GB, against README.md's 1.7 GB.
- **The data folder.** A link to it works. A changed byte, an emptied or missing journal, or one cut short after a clean stop is refused with exit code 4. A journal cut short after a kill opens without its tail, and only the log says so. If the folder is swapped while in use, writes soon get `ERR down`, but one before that got `OK` and wasn't in the new folder. These are the store library's ways.

### For the owner to decide
README.md or NOTES.md names each of these gaps, so none counts as a bug. Each was seen, and could hurt a user. The worst are first. Gaps 1, 3 and 5 have since been closed.

1. **A pinned shader can drop out of a plan with no line.** Hero (50000) is met only in a menu, and pinned to cave, whose list has it. A new build changes hero's fingerprint and borrows from the old one. Cave's plan now has no `prepare` or `stutter` line, and `stutter_after=0`. The nightly steps only time what has `untimed=`, so they never bring hero back, and a saved game stalls again. With `SCREEN cave 49999`, it vanishes too. Should the plan name a pinned variant that it left out? (NOTES.md, open question 2.)
2. **A list can overrun its screen, though the server was sent times that show it.** None of these plans gives a sign. Should one say when many timings were set aside?
   - Five sessions send a cache hit as 50, and 35 more send the real 500000. The shader is prepared as `time=50`, in an allowance of 1000. README.md says that this lasts "until the next build", but a build that borrows inherits it, until it has three timings of its own.
   - Five machines of a class take 10000 and four take 25000. It's prepared in an allowance of 10000.
   - A fingerprint wrongly stays the same. The lender has three timings of 1000, and the current build has two of 90000. It's charged 1000.
   - The code of hero has changed, and only `q=0` was timed again, at 1000. After `IGNORE hero q`, it's charged 1000, though `q=1` took 90000 in the lender. This is right if the setting really is irrelevant.
3. **A screen can't be removed.** Hub (50000) prepares grass (50000), which everyone needs in the streamed level yard. After a mistaken `SCREEN yard 0`, hub prepares a 10000 shader that half its players need, leaves grass out, and shows `stutter_after=0`. Grass is then only in yard's plan, as a stutter. No request undoes that, in this build or any later one, and a game that drops a loading screen is in the same position. Should there be one?
4. **A build whose fingerprints were never sent looks free of stutter.** After `BORROW 2 1` and `BUILD 2` alone, the plan is empty, with `stutter_after=0` and the lender's `sessions`. The only sign is `gone=` on the `borrowed` line.
5. **A pin can push out the very variant that players need.** Hub (50000) prepares `hero skin=1` (50000, chance 100%). A build machine has also timed `hero skin=0` (10000), which nobody used. After `PIN hub hero`, only `skin=0` is prepared, and `stutter_after` goes from 0 to 50000. The ticket asks for byte order. Should the likeliest go first when not all fit?
6. **New content loses to old.** All three sessions of the current build need `new`, and 6 of a lender's 60 needed `old`. With room for one, `old` is prepared (9.52%), and `new` stutters (4.76%).
7. **Large pins cut looking ahead short, with no sign.** Hub's spare time covered a stutter behind each of 300 next screens. With a shader of 50,000 variants pinned to them all, it covered 100. The plan took 0.1 s, and 99% of the allowance was unused.
8. **Machines that share a token can lose reports.** Two that both call their run `run1` get `OK` for everything, but count as one session, and the second's timing is ignored. Any test machine can also use up a quota that all share, as with the million variants.
