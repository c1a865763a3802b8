# Shaders to Prepare in Advance

A game stutters when it first needs a shader, a small graphics program that has to be compiled. Compiling it during a loading screen avoids that, but a screen only has so much time. This server works out which shaders each loading screen should prepare.

Test machines connect over TCP, and report which levels their players enter and which shaders they first use there. A graphics programmer says how long each loading screen may take, which is its *allowance*, and then asks for its *plan* on one class of hardware. The plan has a list to prepare, and the stutters that would remain.

A shader with a value for each of its settings is a *variant*. Variants are merged if they differ only in settings that make no difference to what's compiled. They can also share *pieces*, such as a vertex stage, which only have to be compiled once. All times are in microseconds.

## Getting a plan
Run this in bash, from the top of the project. It builds the server, makes up a token for the test machines and one for a programmer, starts the server with an empty data folder, and connects to it. The server logs that it has no data and no backup, which is fine here.

```bash
stet build
export TESTERS=lab:$(openssl rand -hex 16) PROGRAMMERS=ann:$(openssl rand -hex 16)
tmp/main --listen 127.0.0.1:7400 --data "$(mktemp -d)/data" &
until exec 3<>/dev/tcp/127.0.0.1/7400; do sleep 1; done 2>/dev/null
```

Now play both parts. The programmer declares the current build, two loading screens and a setting that doesn't matter. Two players then start in a hub, and one goes on to a cave, whose screen is too short for its shader. The last line asks for the hub's plan on a laptop.

```bash
cat >&3 <<END
AUTH ${PROGRAMMERS#*:}
BUILD 412
SCREEN hub 250000
SCREEN cave 50000
IGNORE * debug
ENTER 412 laptop run1 1 hub
USE 412 laptop run1 hub rock - 20000 world.vs=70000
USE 412 laptop run1 hub water fog=1,debug=0 60000 world.vs=0
USE 412 laptop run1 hub fire - 300000 -
ENTER 412 laptop run2 1 hub
USE 412 laptop run2 hub water fog=1,debug=1 55000 world.vs=68000
ENTER 412 laptop run2 2 cave
USE 412 laptop run2 cave moss - 80000 world.vs=0
PLAN hub laptop
END
head -n 21 <&3
```

The server answers `OK programmer`, then `OK` to each of the next twelve lines, and then gives the plan:

```
OK 7
list build=412 allowance=250000 time=230000 stutter_before=290000 stutter_after=150000
level hub chance=100.00% sessions=2
next cave chance=50.00%
prepare water fog=1 time=130000 chance=100.00% level=hub merged=2
prepare rock - time=20000 chance=50.00% level=hub merged=1
prepare moss - time=80000 chance=50.00% level=cave merged=1
stutter fire - time=300000 chance=50.00% level=hub merged=1
```

So the hub's screen should compile water, rock and moss, in that order, which takes 230 ms of its 250 ms. Water's two variants have merged, and it pays for the piece `world.vs`, which rock and moss then get for free. Moss is for the cave, and goes in the hub's spare time. Fire is too long to fit, so half the players will still stall for 300 ms.

Stop the server with `kill $!`. For real use, give `--data` a folder that lasts. TESTERS and PROGRAMMERS each hold `name:token` pairs, with commas between. Connections aren't encrypted, so use a network that you trust, or a tunnel.

## What's proved, and what's only tested
The compiler proves these of the server's data and the plans that it makes from them:
- A list's times add up to no more than its screen's allowance, and a shared piece is charged once.
- Variants merge only if they differ just in settings that were declared irrelevant.
- Each variant in a list was reported for the current build, or for one that it borrows from where the shader is unchanged.
- Every variant that a screen's levels were seen to use is in its list or among its stutters, unless it was only borrowed, and the current build has neither a fingerprint nor a report of that shader.
- An accepted report is kept until its build is forgotten, and sending it again changes nothing. There's one exception, for data from an early release.
- A test machine can only send reports.

It's only tested that a list is well chosen, and that the chances and the expected stutter are right. So are reading a request, wording a reply and surviving a crash. The times are those that were reported, so a real screen can still overrun on a slower machine. "The proofs and tests in full", near the end, has each rule and its gaps.

To run the proofs, use `stet prove`, and for the tests, `stet test --scripts`.

## Two more jobs
### A nightly build
A new build can borrow from earlier playtests, so it has good lists before anyone has played it.

1. Send a fingerprint for **every** shader in the build, such as a hash of its code and all its pieces' code. The builds that will lend need theirs too, so do this for each build. To go on from the example above, say that build 413 has only rock and water.

       SHADER 412 rock 5e0c
       SHADER 412 water 91ab
       SHADER 413 rock 5e0c
       SHADER 413 water d7f2

2. Name the builds to borrow from, best first, and make the new one current. A lender's own lenders don't count, so name the builds that were really played or timed.

       BORROW 413 412
       BUILD 413

3. Ask for each screen's plan on each hardware class. Here rock is prepared at once. Water has changed, so it keeps its chance but is untimed.

       PLAN hub laptop

4. Have a build machine of that class compile each variant whose line has `untimed=`, and report it. Three sessions are enough to reveal a freak.

       TIME 413 laptop farm1 water fog=1 58000 world.vs=69000
       TIME 413 laptop farm2 water fog=1 57000 world.vs=70000
       TIME 413 laptop farm3 water fog=1 59000 world.vs=69500

5. Ask for the plans again, and ship their lists. FORGET the builds that no longer lend, to make room.

### Players who load a saved game
Testers meet the hero in the hub, so no report says that the cave draws it too. On a fresh server, sign in as a programmer and send:

    BUILD 1
    SCREEN hub 100000
    SCREEN cave 100000
    ENTER 1 pc run1 1 hub
    USE 1 pc run1 hub hero skin=0 5000 vs=20000
    USE 1 pc run1 hub hero skin=1 10000 vs=0
    ENTER 1 pc run1 2 cave
    USE 1 pc run1 cave moss - 15000 -

The cave's list is just moss. A player who loads a saved game there has nothing compiled, and stalls for 35 ms on the hero, though the screen had time to spare. So pin the hero to that screen, and to any other that a saved game can start at:

    PIN cave hero
    PLAN cave pc

The list now starts with the hero's variants, in this build and later ones:

    OK 5
    list build=1 allowance=100000 time=50000 stutter_before=15000 stutter_after=0
    level cave chance=100.00% sessions=1
    prepare hero skin=0 time=25000 chance=0.00% level=cave merged=1 pinned=yes
    prepare hero skin=1 time=10000 chance=0.00% level=cave merged=1 pinned=yes
    prepare moss - time=15000 chance=100.00% level=cave merged=1

## Reference
### Requests
A request is one line of words, parted by spaces or tabs, and it may end in a carriage return. A client may send many without waiting. It has to read the replies as it goes, since the server hangs up once they've been backed up for a minute. The reply is `OK`, `OK n` followed by n lines, or `ERR word`. A write gets its `OK` once it's on disk.

| Request | From | What it does |
|-|-|-|
| `AUTH token` | anyone | Signs in, and has to come first. The reply is `OK tester` or `OK programmer`. |
| `ENTER build hardware session step level` | either | Reports that a session entered a level. Steps count from 1. |
| `USE build hardware session level shader settings time pieces` | either | Reports a first use, in a level that the session has entered. |
| `TIME build hardware session shader settings time pieces` | either | Reports a compile as USE does, with no level and no first use. It needs no ENTER, and its session counts as any other. |
| `BUILD build` | programmer | Makes a build current, and all others outdated. |
| `SCREEN level allowance` | programmer | Gives a level a loading screen, or changes its allowance. |
| `SCREEN level -` | programmer | Removes a level's screen, if it has one, as if it had never been declared. While the screen has pins, it gets `ERR pinned`. |
| `IGNORE shader setting` | programmer | Declares a setting irrelevant, for one shader or for `*`. |
| `HEED shader setting` | programmer | Takes that back. Both also apply to earlier reports. A shader's own IGNORE outlasts the one for `*`. |
| `SHADER build shader fingerprint` | programmer | Says that a build has a shader. The fingerprint is a name that changes with its code or any of its pieces' code. It replaces any earlier one, and `-` takes it back. |
| `BORROW build other,…` | programmer | Gives a build up to eight *lenders*, best first, in place of any earlier ones. `-` gives none. More than eight, a repeat or the build itself gets `ERR bad`. |
| `PIN level shader` | programmer | Pins a shader to a level's screen, for every build and hardware class. Pinning it again changes nothing. |
| `UNPIN level shader` | programmer | Takes that back, if it was pinned. Both get `ERR no_screen` if the level has no screen. |
| `PLAN level hardware` | programmer | Gives the plan for a level's screen. |
| `STATUS` | programmer | Lists what's declared, and the sessions of each build and hardware class. It ends with `shaders build count=N` for each build that has fingerprints, `borrow build other,…` for each that has lenders, and then `pin level shader` for each pin, by level and then shader. |
| `FORGET build` | programmer | Removes an outdated build's reports, fingerprints and list of lenders, to make room. From its start, the build is off every other's list. |

A *session* is one run of the game, under a name that the sender doesn't use again for that build and hardware class. It should report each variant the first time that it's drawn, even if a loading screen had prepared it. `settings` is `name=value,…`. `pieces` is `name=time,…`, for the parts that variants can share. Either list is `-` if it's empty. `time` is what the variant took besides its pieces.

Send the time that each took to compile, even if that was on a loading screen. Send 0 for a compile that came from a cache, such as a piece that the session has already compiled, and 1 for something that truly takes no time. A *timing* is a time above 0. A 0 means "not measured", and its report still counts as a first use.

Only first uses are reported, so a shader that testers always meet early is missing from later screens' plans. To cover players who load a saved game, pin the shaders that you know they'll need. To find any others, start a few sessions from a saved game at each screen, with nothing compiled.

### Errors
A refused request changes nothing, except that a FORGET can be cut short. After `ERR down` or no reply, a write may or may not have been saved, so send it again: a repeat never counts twice.

| `ERR` | Meaning |
|-|-|
| `token` | The first line wasn't AUTH with a known token. The server hangs up. |
| `unknown` | There's no such command, or the line is empty. The server hangs up. |
| `too_long` | The line has more than 16,384 bytes. The server hangs up. |
| `args` | The command has the wrong number of arguments. |
| `bad` | An argument is malformed or out of range. |
| `forbidden` | Only a programmer may send that. |
| `gap` | The session's previous step hasn't been reported. |
| `conflict` | That step was already reported, with another level. |
| `not_entered` | The session hasn't entered the level that a USE names. |
| `ignored_everywhere` | One shader can't HEED a setting while it's ignored for `*`. |
| `current` | The current build can't be forgotten. |
| `forgetting` | A FORGET of that build is under way, or was cut short. Until one finishes, the build can't be reported to, made current or named in SHADER or BORROW. STATUS shows it as `forgetting`, with what's left of its fingerprints and lenders. |
| `no_build` | No build has been made current. |
| `no_screen` | That level has no loading screen. |
| `no_reports` | The current build and its lenders have no session on that hardware class. |
| `pinned` | A screen can't be removed while it has pins. |
| `busy` | Two PLAN or STATUS requests are worked on at once, and this one waited a minute for its turn. Or the server has too many connections, and then it hangs up. |
| `too_slow` | The answer was given up after two minutes of work. |
| `full` | A quota, the memory or the disk is used up. See "Limits". |
| `down` | The server couldn't use its stored data. It hangs up. |
| `bug` | The server panicked on a PLAN or STATUS, and its log says where. |

### Reading a plan
| Line | Meaning |
|-|-|
| `list` | How long the list takes, and the stutter that a player can expect before the next screen, without the list and with it. |
| `borrowed` | A lender, and how many of the shaders that it reported on this hardware are unchanged, changed and gone. |
| `level` | A level that this screen answers for: its own, or one with no screen that players go on to. If `sessions` is 0, it hasn't been played on this hardware, so its stutters are unknown. |
| `next` | A screen that players see next. |
| `prepare` | A variant to compile, in this order, with its irrelevant settings left out. `time` leaves out the pieces that earlier lines paid for. It ends with `pinned=yes` if its shader is pinned to this screen. |
| `stutter` | A variant that didn't fit or is untimed, worst first. `time` is the stall that's left once the list's pieces are compiled. It too ends with `pinned=yes` if its shader is pinned to this screen. |

On the last two, `chance` is how likely a player is to need the variant, `level` is where that's likeliest, and `merged` is how many reported variants it stands for, however many builds reported each.

Each of a level's sessions is *worth* that level's `chance` divided by its `sessions`, and a variant's or a piece's chance is the total worth of those that needed it, up to 100%. One that needed it in several of a screen's levels counts once, where it's worth most, or on a tie in the first that the plan lists.

A merged variant is *untimed* if none of its members has a timing of its own, or if any of its pieces has none. It never enters a list, even in spare time, until the missing timings arrive. Its `stutter` line has `untimed=N`, before any `pinned=yes`, which counts its pieces that have no timing, plus one if its own time has none. Those add nothing to `time`, `stutter_before` or `stutter_after`, so the real stall may be worse than its place in the order suggests.

Variants are chosen by the expected stutter that they save for each microsecond of loading. After its pins, the screen's own levels come first, and spare time goes to what the next screens' own lists, with their pins, leave to stutter. The choice is greedy, so a list isn't always the best possible.

### Spare time
If the list of just one next screen leaves a variant or a piece to stutter, its chance there is multiplied by that screen's. If several leave it, the rule is the same as in a screen's own levels: a player counts once, where they're worth most.

1. The chance of getting to a level through a next screen is shared among this screen's players who went that way, or among all who went to that next screen if none did. A player who got there through several of those screens counts in one, and the total is the level's chance.
2. The level's sessions are each worth a share of that, and one that needed it in several levels counts in one.

The result is never below what one of those screens gives alone, or above the share of players who visit any of them. It's the true share of sessions if every session is on this hardware class, comes to each next screen from this one and to each level through one of them, and no next screen's list prepares it.

Otherwise it's an estimate, since a level's sessions include those that came another way. Say that a goes hub, east, west, that b goes hub, west, and that both need a piece wherever they go. Then a counts as 50% in the east, and b as only 25%, being one of the west's two sessions, so a sure stall gets 75%. It can also be too high, if different sessions from elsewhere needed it in several levels that the same players visit. Only spare time is affected.

### Pins
A screen's list starts with the merged variants of its pinned shaders: all those on the plan's hardware class, from any level, a TIME or a lender. They're tried likeliest first, by the `chance` that their lines show, and then in byte order of shader and of settings as the line shows them. So one that's rare enough to show `0.00%` ties with one that nobody used. If the screen's own levels weren't seen to use one, its `chance` is `0.00%` and its `level` is the screen's. Pins change no report and no `stutter_before`, so after UNPIN the plans are as if there had been none.

A pinned variant that doesn't fit the allowance is left out, and those after it are still tried. So is one that's untimed, as a lender's changed shader is until it's timed again. Each gets a `stutter` line with `pinned=yes`. Those that the screen's own levels weren't seen to use come last, in byte order of shader and then settings. They add nothing to `stutter_before` or `stutter_after`, and take no earlier screen's spare time.

Pins have limits.
- A shader that has no variants adds no line. That goes for one that's gone, and for a misspelled name.
- Pins are taken however rare their variants are, so they can crowd out a sure stutter. Watch `stutter_after`.

### Which time is charged
This applies separately to each piece, and to each variant's own time before merging, within one build and hardware class.

- The first nine sessions to send a timing for it are its *sample*, each with the first timing that it sent. Their further timings for it are ignored.
- The *usual* time is the sample's middle timing, or the slower of the middle two. A timing of more than twice that is a *freak*.
- The time charged is the slowest that isn't a freak, among the sample and all timings from later sessions. So while the sample grows, the charge can fall as well as rise.

The rule has limits. Two timings can't reveal a freak, so have at least three sessions time each shader. And a machine that's more than twice as slow as the usual one is taken for a freak, so a list can really overrun its screen there. Split a hardware class whose machines differ more than twofold. The same harm comes from a cache hit that's sent as a small time and not as 0: if most of a full sample are such, every real timing in that build is a freak. A build that borrows from it inherits the bad time, until it has three timings of its own. A plan gives no sign of any of this.

### Borrowing
Routes, chances and `sessions` come from the sessions of the current build and its lenders together. Different builds' sessions are distinct, whatever their names. Each shader that a lender reported on the plan's hardware class is one of these:

| The shader is | When | It lends |
|-|-|-|
| unchanged | Both builds have the same fingerprint for it. | Its variants, with their first uses, own timings and pieces, and all that lender's timings of those pieces |
| gone | The current build has no fingerprint for it, and no report of it on that hardware class. | Nothing |
| changed | Otherwise | Its variants and their first uses. They're untimed until they're timed again. |

Each build keeps its own samples. A piece, or a reported variant's own time, takes its charge from one build: the first with three or more timings in its sample, or failing that the first with any timing. The current build is tried first, and then in order those that lend its timings. Merging comes after that. Borrowing changes no report, so after `BORROW build -` the plan is as if nothing had been borrowed.

Borrowing has limits.
- Fingerprints are trusted. If one stays the same though the code changed, the old times are charged, and a list can really overrun its screen. If one is never sent, the shader counts as gone, and its stutters aren't shown until the current build reports it. So a build with no fingerprints looks free of stutter, and the only sign is `gone=` on the `borrowed` line.
- A merged variant is timed once any of its members is. So if a changed shader's setting is wrongly ignored, timing a cheap member again hides the cost of the others.
- While older builds lend, new content looks rarer than it is, because their sessions count among those that didn't meet it.
- Removed levels linger in routes and plans, along with their shaders that the build still has. Drop the older lenders once the newer builds have been played enough.

### Limits
A name has up to 128 letters, digits and `_-./:+`, and a time is an hour at most. A variant has up to 4,096 bytes of settings and 64 pieces, and a line up to 16,384 bytes. A build has up to 10,000 sessions on each hardware class. In all, there's room for 10,000 screens, 100,000 irrelevant settings, 100,000 pins, 200,000 sessions, 2 million steps, a million fingerprints, a million variants, 2 million pieces and 4 million pairs of a level and a variant. Past those, or when memory or the disk runs short, the reply is `ERR full`. `SCREEN level -` makes room for a screen, UNPIN for a pin, and FORGET for reports and fingerprints, or in memory. FORGET needs disk space itself, so if the disk is full, free some first.

On a small machine, a plan for a build of 250,000 variants took about a second. One with a million in a single level took 12 seconds, and a million borrowed from eight lenders took 16 seconds. Looking ahead to many large screens added up to 30 seconds.

- **Memory** grows with both variants and sessions. A plan keeps a set of sessions for each variant and each piece, with a bit for every session up to the latest one that used it. A million variants took 1.7 GB with 16 sessions, but 5.7 GB when the last of 10,000 sessions had reported them.
- **Looking ahead** gets a fixed amount of work, enough for about 80 next screens of 50,000 variants each, or 15 of 250,000. Their pinned variants count toward that. The likeliest screens go first. The rest still get a `next` line, but nothing is prepared for them, and the plan gives no sign of it.
- **A mistaken IGNORE can make a plan too slow,** if it merges a great many variants that have different pieces and are used in many levels. One that merged 400,000 from 4,000 levels took a plan from 2 seconds to `ERR too_slow`. Two such plans at once make even STATUS get `ERR busy`. HEED undoes it.
- **Test machines are trusted.** One can use up the quotas that all share, and its reports can only be removed with the whole build.
- **Machines that share a token's name share session names.** If two of them call a run `run1`, they count as one session, and the second one's timings are ignored, though it gets `OK`.

### The data folder
Everything is saved in the folder that `--data` names. The server won't start if another is using that folder (exit code 3), or if the data is damaged (exit code 4). But if the journal there is cut short after a crash, it opens without its end, and only the log says so. Don't move or replace the folder while the server runs.

Data from every earlier release still opens. Copy the folder first if you may want to go back, since a release can't open data that has something it doesn't know: samples, fingerprints, lenders or pins. Data from before samples were kept is converted when it's opened.
- Its samples start empty, and a saved 0 is no timing.
- A saved time above 0 is never a freak, so it always counts in its own build, and a build that borrows from that one can inherit it. When a build is chosen for a charge, it counts as a timing, but not toward the three.

## The proofs and tests in full
These gaps apply to every rule below.
- Reading a line and wording a reply are only tested.
- The proofs don't rule out a panic, and they trust the libraries that store data and check tokens.
- The proofs say what an accepted write does to the data. It's only tested that a valid one is accepted, is saved and survives a crash.
- Times are the ones that the server charges. A real screen can still overrun, as "Which time is charged" and "Borrowing" explain.

### Proved of plans
**Allowance.** A list's times add up to no more than its screen's allowance, and the plan shows that allowance. PLAN gets the plan for the screen and hardware class that it names. A plan needs no more data than a current build, a screen, and a session of the build or a lender on that class.
- Only tested: that a list is well chosen and has no room for more, since an empty list would fit too.
- Nothing is proved about time or memory, so PLAN can still get `ERR busy`, `ERR too_slow` or `ERR full`.

**Shared pieces.** A piece is charged once in a list. A `prepare` line's time is the slowest own time among the variants that it merges, plus each of their pieces that no earlier line needs.

**Stutters.** Every variant that was first used in one of a plan's levels is in its list or among its stutters. That includes what a lender saw, unless the shader is gone. A plan's levels include the screen's own, and each that a route went on to before the next screen.
- Only tested: putting reported steps together into routes, and how much stutter a plan expects. That's every `chance`, `level` and `sessions`, the times on `stutter` lines, `stutter_before` and `stutter_after`. So are the order of the lines, the use of spare time, and that a player counts once toward any chance.

**Untimed.** No list has an untimed variant. A stutter is marked as untimed exactly when it is.
- Only tested: the number after `untimed=`, and that a variant gets into a list once it's timed.

**Merging.** Variants merge exactly when they're of one shader, and differ only in settings that are now declared irrelevant. Each variant that the build reported or a lender lends is in one merged variant.
- Only tested: the number after `merged=`. That two different variants are never stored as one is tested, and checked on every report.

**Builds.** Each variant in a list stands for one that was reported on the plan's hardware class, either for the current build or for a lender with the same fingerprint for its shader.
- Only tested: that a plan uses the data of a single, recent moment.

**Borrowing.** A plan uses just the variants and pieces that the build reported and its lenders lend. Its lenders are the declared ones that aren't being forgotten. Every charge is a timing from that hardware class, for the current build or for something unchanged in a lender. It's from the first of those builds with three timings, or else the first with any, and the current build is tried first.
- Only tested: that lenders are tried in the declared order, the numbers on `borrowed` lines, and that a plan is as before once borrowing is taken back.

**Pins.** In a list, the pinned variants come before all others. A pinned shader's variant is left out only if it's untimed, or wouldn't fit beside the pinned ones that are in the list, and it's then among the stutters. No variant has two lines in a plan, and just the pinned shaders' lines are marked as pinned.
- Only tested: the order among pinned variants, and so which are left out when not all fit. So are the next screens' pins, the quota, that a pin nobody used adds no expected stutter, and that plans are as before once pins are taken back.

### Proved of the data
**Reports.** An accepted report is stored under its own sender, build and hardware class, and changes no other build's or class's reports. It adds no timing or piece but its own. Sending it again changes nothing, and nor does a refused report. No report is lost unless its build is being forgotten. A write gets `OK` only after the store has confirmed a save.
- Only tested: that two sessions are never taken for one, and that a report adds no step or first use but its own.
- One exception: a report from before samples were kept isn't in a sample, so sending it again can add it, once.

**Timings.** Within a build, a charge is the slowest stored timing that isn't a freak, and is never below the usual time. A session's first timing joins the sample if that has fewer than nine, and stays there. Its further timings are ignored. Once the sample is full, a later session's timing is kept only if it's the slowest from those sessions that isn't a freak.
- Only tested: that these steps add up to the rule over a whole history of reports, and converting data from before samples were kept.

**Declarations.** BUILD, SCREEN, IGNORE, HEED, SHADER, BORROW, PIN and UNPIN each change just what they name, and never a report. Removing a screen is refused exactly when it has pins, and no change leaves a pin without its screen.
- Only tested: what STATUS shows, and that plans and the quota are as before once a screen is removed.

**Forgetting.** Only a FORGET of a build starts to forget it. The build stays marked as `forgetting` until its reports, fingerprints and list of lenders are gone, and it's on no other build's list. Other builds keep their reports, fingerprints and other lenders. The current build can't be forgotten, which is also checked on every write.
- Only tested: that FORGET finishes before its `OK`, that it leaves screens and pins alone, and that SHADER and BORROW are refused meanwhile.

**Access.** A caller's name and role come from the list that has its token. For a test machine, the server runs no PLAN, STATUS, declaration or FORGET, and saves only when it sends a report.
- Only tested: reading the lists from TESTERS and PROGRAMMERS, and that a test machine's replies don't depend on what was declared.

### The tests
- **Generated playtests** compare every screen's plan with a plain model, for its times, routes, chances, stutters, pins, spare time and what it borrows. They compare it with a replay of the sessions too, for the stutter that those had and the chances behind the next screens. They also check that no stall hides behind a shared piece, a merge or a level's name, that no pinned variant loses its room to a rarer one, and that any declaration but BUILD can be taken back.
- **Generated histories of timings** compare each charge with a plain model.
- **Simulations** cover crashes, a bad disk, repeats, clients that race and a FORGET of several batches.
- **Examples** cover the choice of a list, who may do what and the wording of replies.
- **The scripts in test/** run the built server through a playtest, an earlier release's data, the quotas of pins and screens, and a full memory.
- **The scripts in slow/** time its plans at the quotas, with costly next screens, with 10,000 players who each visit 50 of them, and with eight lenders. They take minutes, so they're run by hand, as each one's first lines say.

## The code
| In src/ | |
|-|-|
| main, talk, access | Connections and sign-in |
| protocol, commands, rejection, units | Reading a request, carrying it out and wording the reply |
| state, playtests, borrowing | What's saved |
| timings | Samples, freaks and the time that's charged |
| pool | Putting a build's reports together with what its lenders lend |
| variants, merging, prices, catalog | Merging variants, and working out their costs |
| routes | Where players go after a screen |
| forecast | The chance that a player needs each variant and piece, with each player counted once |
| preparation, pins, chooser | A list's accounts, its pinned variants, and choosing the rest |
| plans, plans_lines | What a plan promises, its steps, and its `prepare` and `stutter` lines |
| playtests_terms, pool_terms, plans_terms | What the claims in playtests, pool and plans mean |
| plans_lemmas | Why the claims in plans hold |

A module's tests are in the .tests file of the same name. These hold what the tests and scripts share:

| File | |
|-|-|
| src/helpers.tests | Sending requests to a State, playing a session and picking lines from a reply |
| src/samples.tests | Two playtests and their plans, which are also sent through the server |
| src/worlds.tests, src/plain_model.tests | The generated playtests, and the plain model that plans.tests checks them against |
| test/client.py | Running the built server, and talking to it from many machines |
