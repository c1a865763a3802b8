// What a world's plans should have, worked out slowly from plain lists of what was reported. It
// calls none of the program's code, so that one slip can't change both.
import ./worlds { Build, Level, Run, Shader, Time, Use, World }

pub data Model { world: World }

// The text of a report's merged variant.
pub fn Model.name_of(self, used: Use) -> Text {
  if @world.ignores_water_debug and used.shader is :water { return "water fog={used.fog}" }
  "{used.shader} debug={used.debug},fog={used.fog}"
}

// ## Borrowing

fn Run.reports(self) -> List<Use> { @timed + @stays.flat_map(stay => copy stay.first_uses) }

fn Model.low_end_runs(self, build: Build) -> List<Run> {
  @world.runs.filter(run => run.build == build and run.is_low_end)
}

pub fn Model.reports_of(self, build: Build) -> List<Use> {
  @low_end_runs(build).flat_map(run => run.reports())
}

pub fn Model.is_unchanged(self, lender: Build, shader: Shader) -> Bool {
  @world.fingerprint(lender, shader) is not none
    and @world.fingerprint(lender, shader) == @world.fingerprint(:b2, shader)
}

pub fn Model.is_gone(self, shader: Shader) -> Bool {
  @world.fingerprint(:b2, shader) is none
    and not @reports_of(:b2).any(used => used.shader == shader)
}

// The reports whose variants are in the current build's plans.
pub fn Model.reports(self) -> List<Use> {
  @world.builds().flat_map(build => @reports_of(build)).filter(used => not @is_gone(used.shader))
}

// Those of a build's reports whose pieces and timings count too.
pub fn Model.costed_reports(self, build: Build) -> List<Use> {
  @reports_of(build).filter(used => build is :b2 or @is_unchanged(build, used.shader))
}

// What was seen to be used in these levels, on low-end hardware.
pub fn Model.uses_in(self, levels: [Level]) -> List<Use> {
  @world.runs
    .filter(run => @world.builds().has(run.build) and run.is_low_end)
    .flat_map(run => run.stays.filter(stay => levels.has(stay.level)))
    .flat_map(stay => stay.first_uses.filter(used => not @is_gone(used.shader)))
}

// ## Chances

// A fraction in millionths, rounded up.
pub fn share(count: Int, total: Int) -> Int { (count * 1_000_000 + total - 1) / total }

pub fn both(a: Int, b: Int) -> Int { (a * b + 999_999) / 1_000_000 }

// The percentage that a line shows.
pub fn shown(chance: Int) -> F64 {
  (F64(chance) / 10_000.0).to_fixed(2).to_float() else panic("it's a number")
}

// Each level's part of a chance is rounded up three times, by less than a millionth.
pub const rounding = 3 * Level.all.size

// Whether a run entered `level` after `screen`, with no other screen between them.
fn Model.goes_on(self, run: Run, screen: Level, level: Level) -> Bool {
  any to in 0..run.stays.size {
    run.stays[to].level == level and any from in 0..to {
      run.stays[from].level == screen
        and run.stays[from + 1..to].all(stay => @world.allowance(stay.level) is none)
    }
  }
}

// The numbers of the runs that got to a level from a screen, on any hardware.
fn Model.travelers(self, screen: Level, level: Level) -> List<Int> {
  List.filled_by(@world.runs.size, number => number).filter(number => {
    run = @world.runs[number]
    saw = @world.builds().has(run.build) and run.stays.any(stay => stay.level == screen)
    saw and (level == screen or @goes_on(run, screen, level))
  })
}

// The chance of getting to a level from a screen.
pub fn Model.reach(self, screen: Level, level: Level) -> Int {
  if level == screen { return 1_000_000 }
  saw = @travelers(screen, screen).size
  if saw == 0 { 0 } else { share(@travelers(screen, level).size, saw) }
}

// The screen's own level comes first, and then the likeliest.
pub fn Model.levels_from(self, screen: Level) -> List<Level> {
  streamed =
    Level.all.filter(level => @world.allowance(level) is none and @reach(screen, level) > 0)
  [screen] + streamed.sorted_by(level => (-@reach(screen, level), level.name))
}

pub fn Model.screens_after(self, screen: Level) -> List<Level> {
  Level.all.filter(level => {
    level != screen and @world.allowance(level) is not none and @reach(screen, level) > 0
  })
}

pub fn Model.visitors(self, level: Level) -> List<Run> {
  @world.runs.filter(run => {
    @world.builds().has(run.build) and run.is_low_end and run.stays.any(stay => stay.level == level)
  })
}

pub fn Model.uses_any(self, run: Run, level: Level, names: [Text]) -> Bool {
  run.stays.any(stay => {
    stay.level == level and stay.first_uses.any(used => names.has(@name_of(used)))
  })
}

// A level's chance, before rounding, divided by its sessions. It's one division, so ties are exact.
fn Model.worth(self, screen: Level, level: Level) -> F64 {
  F64(@travelers(screen, level).size) / F64(@travelers(screen, screen).size * @visitors(level).size)
}

// The chance that a player at a screen goes on to use any of these merged variants in a level, and
// in none where they're worth more.
pub fn Model.chance_in(self, screen: Level, level: Level, names: [Text]) -> Int {
  // The sort is stable, so a tie goes to the first that's listed.
  by_worth = @levels_from(screen)
    .filter(it => not @visitors(it).is_empty())
    .map(it => (it, @worth(screen, it)))
    .sorted_by(((_, worth)) => -worth)
    .map(((it, _)) => it)

  visitors = @visitors(level)
  users = visitors.count(run => by_worth.first_where(it => @uses_any(run, it, names)) == level)
  if users == 0 { 0 } else { both(@reach(screen, level), share(users, visitors.size)) }
}

pub fn Model.chance(self, screen: Level, names: [Text]) -> Int {
  min(@levels_from(screen).sum(level => @chance_in(screen, level, names)), 1_000_000)
}

// The screen's players who share the chance of getting to a level through a next screen.
fn Model.sharers(self, screen: Level, next: Level, level: Level) -> List<Int> {
  onward = @travelers(next, level)
  went = @travelers(screen, next).filter(number => onward.has(number))
  if went.is_empty() { @travelers(screen, next) } else { went }
}

fn Model.exact_reach(self, screen: Level, level: Level) -> F64 {
  F64(@travelers(screen, level).size) / F64(@travelers(screen, screen).size)
}

// The chance of getting to a level through any of these next screens.
fn Model.reach_through(self, screen: Level, next_screens: [Level], level: Level) -> F64 {
  // that each player is worth, through any one of them
  var most = List.filled(@world.runs.size, 0.0)
  for next in next_screens.filter(next => @levels_from(next).has(level)) {
    sharers = @sharers(screen, next, level)
    chance = @exact_reach(screen, next) * @exact_reach(next, level)
    for number in sharers { most[number] = max(most[number], chance / F64(sharers.size)) }
  }

  most.sum()
}

// The chance of a merged variant that these next screens leave, with each player counted once.
pub fn Model.chance_through(self, screen: Level, next_screens: [Level], name: Text) -> Int {
  worths = Level.all.map(level => {
    @reach_through(screen, next_screens, level) / F64(@visitors(level).size)
  })

  total = @world.runs.filter(run => @world.builds().has(run.build) and run.is_low_end).sum(run => {
    var most = 0.0
    for level in Level.all.filter(level => @uses_any(run, level, [name])) {
      most = max(most, worths[Int(level)])
    }

    most
  })

  // It's rounded up, but not for the error in a float.
  rounded = (total * 1e6 - 1e-6).ceil().to_int() else panic("it's a chance")
  players = Set.of(next_screens.flat_map(next => @travelers(screen, next)))
  min(rounded, share(players.size, @travelers(screen, screen).size))
}

// ## Times

// Something to compile, and the merged variants that need it.
pub data Job { time: Int, users: List<Text> }

// What a piece or a reported variant is charged, given the time that each report has for it.
fn Model.charge(self, time_in: fn(Use) -> Time?) -> Int {
  by_build = @world.builds()
    .filter(build => @costed_reports(build).any(used => time_in(used) is not none))
    .map(build => {
      @low_end_runs(build)
        .map(run => run.reports().filter_map(used => time_in(used)).filter(time => time > 0))
        .filter(times => not times.is_empty())
    })

  sent = by_build.first_where(sessions => sessions.size >= 3)
    else by_build.first_where(sessions => sessions.size >= 1)
    else return 0
  sample = sent.first_items(9).map(times => times[0]).sorted()
  usual = sample[sample.size / 2]
  later = sent[sample.size..].flat_map(times => copy times)
  (sample + later).filter(time => time <= 2 * usual).max() else panic("the usual time is no freak")
}

fn Use.is_same_variant(self, other: Use) -> Bool {
  (@shader, @fog, @debug) == (other.shader, other.fog, other.debug)
}

pub fn one_for_each_variant(reports: [Use]) -> List<Use> {
  Map.of(reports, used => ((used.shader, used.fog, used.debug), used)).values()
}

// There's a job for each merged variant's own time, and one for each shared piece.
pub fn Model.jobs(self) -> List<Job> {
  var jobs = Map<Text, Job>()
  costed = @world.builds().flat_map(build => @costed_reports(build))
  for used in one_for_each_variant(@reports()) {
    name = @name_of(used)
    own_time = @charge(other => if other.is_same_variant(used) { other.own_time } else { none })
    var parts: List<(Text, Int)> = [(name, own_time)]
    for i in 0..used.pieces.size {
      if costed.any(other => other.is_same_variant(used) and other.pieces[i] is not none) {
        parts.push(("p{i}", @charge(other => other.pieces[i])))
      }
    }

    for (key, time) in parts {
      edit job = jobs.get_or_insert(key, Job { time: 0, users: [] })
      job.time = max(job.time, time)
      _ = job.users.push_unique(name)
    }
  }

  jobs.values()
}

// How long it takes to compile these merged variants, at the times that they're charged.
pub fn time_for(jobs: [Job], names: [Text]) -> Int {
  jobs.sum(job => if job.users.any(user => names.has(user)) { job.time } else { 0 })
}

pub fn count_untimed(jobs: [Job], name: Str) -> Int {
  jobs.count(job => job.time == 0 and job.users.has(name))
}

pub fn Model.stutter_after(self, screen: Level, listed: [Text]) -> Int {
  unpaid = @jobs().filter(job => not job.users.any(user => listed.has(user)))
  (unpaid.sum(job => job.time * @chance(screen, job.users)) + 500_000) / 1_000_000
}

// ## What a screen's plan has to show

pub fn Model.needed_from(self, screen: Level) -> Set<Text> {
  Set.of(@uses_in(@levels_from(screen)).map(used => @name_of(used)))
}

// The merged variants of the shaders that are pinned to a screen, in byte order.
pub fn Model.pinned_variants(self, screen: Level) -> List<Text> {
  pinned = @reports().filter(used => @world.pinned_to(screen).has(used.shader))
  Set.of(pinned.map(used => @name_of(used))).keys().sorted()
}
