// What the claims in playtests.stet and state.stet mean. None of this runs.
part of playtests

// The variant that's recorded under this text, for this build and hardware class.
pub spec fn Playtests.recorded(self, build: Name, hardware: Name, text: Text) -> Measured? {
  @variants.row((build, hardware, text))
}

// The time that a piece is charged, which is 0 if it has no timing.
pub spec fn Playtests.recorded_time(self, build: Name, hardware: Name, piece: Name) -> Micros? {
  @pieces.row((build, hardware, piece))?.charge()
}

pub spec fn Playtests.recorded_timings(self, build: Name, hardware: Name, piece: Name) -> Timings? {
  @pieces.row((build, hardware, piece))
}

// Whether any session first used the variant with this text in this level.
pub spec fn Playtests.saw_use(self, build: Name, hardware: Name, level: Name, text: Text) -> Bool {
  @first_users.row((build, hardware, level, text)) is not none
}

// Whether all that a report says is in the tables.
pub spec fn Playtests.holds(self, sender: Str, report: Report) -> Bool {
  Session { build, hardware, name } = report.session
  progress = @sessions.row((build, hardware, sender, name)) else return false
  match report.event {
    :enter(step, level) => step <= progress.steps
      and @visits.row((build, hardware, progress.number, step))?.level == level
    :first_use(level, compile) => has_session(
      @visitors.row((build, hardware, level)),
      progress.number,
    )
      and has_session(
        @first_users.row((build, hardware, level, compile.variant.text())),
        progress.number,
      )
      and @holds_compile(build, hardware, progress.number, compile, compile.variant.text())
    :time(compile) =>
      @holds_compile(build, hardware, progress.number, compile, compile.variant.text())
  }
}

spec fn Playtests.holds_compile(
  self,
  build: Name,
  hardware: Name,
  number: SessionNumber,
  compile: Compile,
  text: Text,
) -> Bool {
  @variants.row((build, hardware, text)) is some(measured)
    and measured.variant == compile.variant
    and measured.own.has_heard(number, compile.own_time)
    and measured.pieces.size <= max_pieces
    and every piece in compile.pieces {
      measured.pieces.has(piece.name) and has_time(@pieces, build, hardware, number, piece)
    }
}

spec fn has_session(row: Sessions?, number: Int) -> Bool {
  row is some(sessions) and sessions.numbers.has(number)
}

// Whether every table is as in `was`, for one build and hardware class.
spec fn Playtests.has_same_rows(self, was: Playtests, build: Name, hardware: Name) -> Bool {
  (every sender: Text, name: Name {
    @sessions.row((build, hardware, sender, name))
      == was.sessions.row((build, hardware, sender, name))
  })
    and (every number: SessionNumber, step: Step {
      @visits.row((build, hardware, number, step))
        == was.visits.row((build, hardware, number, step))
    })
    and (every name: Name {
      identical(@visitors.row((build, hardware, name)), was.visitors.row((build, hardware, name)))
        and @pieces.row((build, hardware, name)) == was.pieces.row((build, hardware, name))
    })
    and (every text: Text {
      @variants.row((build, hardware, text)) == was.variants.row((build, hardware, text))
    })
    and (every level: Name, text: Text {
      identical(
        @first_users.row((build, hardware, level, text)),
        was.first_users.row((build, hardware, level, text)),
      )
    })
}

spec fn has_time(rows: PieceTable, build: Name, hardware: Name, number: Int, piece: Piece) -> Bool {
  rows.row((build, hardware, piece.name)) is some(known) and known.has_heard(number, piece.time)
}

spec fn keeps_times(rows: PieceTable, was: PieceTable) -> Bool {
  every key: (Name, Name, Name) {
    if was.row(key) is some(earlier) { rows.row(key) is some(now) and now.keeps(earlier) }
  }
}

spec fn holds_time(row: Timings?, time: Int) -> Bool { row is some(known) and known.holds(time) }

// Whether each row is as it was, or else is for one of `pieces`, and has no new timing but theirs.
spec fn adds_only_times_of(
  rows: PieceTable,
  was: PieceTable,
  build: Name,
  hardware: Name,
  pieces: [Piece],
) -> Bool {
  (every key: (Name, Name, Name) {
    rows.row(key) == was.row(key) or any piece in pieces { key == (build, hardware, piece.name) }
  })
    and every key: (Name, Name, Name), time: Int {
      if holds_time(rows.row(key), time) and not holds_time(was.row(key), time) {
        any piece in pieces { key == (build, hardware, piece.name) and piece.time == time }
      }
    }
}

// Whether every time and piece in the tables is from `was` or from this report.
spec fn Playtests.has_only_costs_of(self, was: Playtests, report: Report) -> Bool {
  Session { build, hardware, .. } = report.session
  compile = match report.event {
    :enter(_, _) => return identical(@variants, was.variants) and identical(@pieces, was.pieces)
    :first_use(_, sent) | :time(sent) => sent
  }

  adds_only_times_of(@pieces, was.pieces, build, hardware, compile.pieces)
    and every key: (Name, Name, Text) {
      earlier = was.variants.row(key)
      @variants.row(key) == earlier
        or (@variants.row(key) is some(measured)
          and measured.variant == compile.variant
          and (every time: Int {
            if measured.own.holds(time) {
              holds_time(earlier?.own, time) or time == compile.own_time
            }
          })
          and every name in measured.pieces {
            (earlier is some(known) and known.pieces.has(name))
              or any piece in compile.pieces { piece.name == name }
          })
    }
}

// Whether each of a build's rows in `was` is still there, and says at least as much.
pub spec fn Playtests.keeps_rows(self, was: Playtests, build: Name) -> Bool {
  (every hardware: Name, sender: Text, name: Name {
    key = (build, hardware, sender, name)
    if was.sessions.row(key) is some(earlier) {
      @sessions.row(key) is some(now)
        and now.number == earlier.number
        and now.steps >= earlier.steps
    }
  })
    and (every hardware: Name, number: SessionNumber, step: Step {
      key = (build, hardware, number, step)
      was.visits.row(key) is none or @visits.row(key) == was.visits.row(key)
    })
    and (every hardware: Name, level: Name {
      key = (build, hardware, level)
      keeps_sessions(@visitors.row(key), was.visitors.row(key))
    })
    and (every hardware: Name, level: Name, text: Text {
      key = (build, hardware, level, text)
      keeps_sessions(@first_users.row(key), was.first_users.row(key))
    })
    and (every hardware: Name, text: Text {
      key = (build, hardware, text)
      if was.variants.row(key) is some(earlier) {
        @variants.row(key) is some(now)
          and now.variant == earlier.variant
          and now.own.keeps(earlier.own)
          and now.pieces.size <= max(earlier.pieces.size, max_pieces)
          and every name in earlier.pieces { now.pieces.has(name) }
      }
    })
    and (every hardware: Name, name: Name {
      key = (build, hardware, name)
      if was.pieces.row(key) is some(earlier) {
        @pieces.row(key) is some(now) and now.keeps(earlier)
      }
    })
}

spec fn keeps_sessions(now: Sessions?, was: Sessions?) -> Bool {
  every number: Int {
    if has_session(was, number) { has_session(now, number) }
  }
}

// `is_forgetting`, for a rule that can't call code.
pub spec fn Playtests.is_marked(self, build: Name) -> Bool { @forgetting.row(build) is not none }

spec fn Playtests.has_no_rows(self, build: Name) -> Bool {
  every hardware: Name, name: Name, text: Text, number: SessionNumber, step: Step {
    @sessions.row((build, hardware, text, name)) is none
      and @visits.row((build, hardware, number, step)) is none
      and @visitors.row((build, hardware, name)) is none
      and @variants.row((build, hardware, text)) is none
      and @pieces.row((build, hardware, name)) is none
      and @first_users.row((build, hardware, name, text)) is none
  }
}

// A report that was stored still is, wherever its build's rows are kept.
pub proof fn kept_rows_hold_report(now: Playtests, was: Playtests, sender: Str, report: Report) {
  require now.keeps_rows(was, report.session.build), was.holds(sender, report)
  claim now.holds(sender, report)
}

// A first use that's stored is one that a plan has to account for.
pub proof fn held_first_use_was_seen(
  playtests: Playtests,
  sender: Str,
  report: Report,
  text: Text,
) {
  require playtests.holds(sender, report)
  claim if report.event is :first_use(level, compile) and text == compile.variant.text() {
    playtests.saw_use(report.session.build, report.session.hardware, level, text)
      and playtests.recorded(report.session.build, report.session.hardware, text)?.variant
        == compile.variant
  }
}
