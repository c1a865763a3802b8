// The stored data.
import server/saved_state
import server/store
import ./borrowing { Borrowing }
import ./merging { Scope }
import ./playtests { Playtests }
import ./units { Micros, Name }

pub data Screen { allowance: Micros }
pub data Ignored {}
pub data Pin {}

pub type State {
  // The current build. All the others are outdated.
  pub build: Name? = none,
  // The loading screens, by the level that each one loads.
  pub screens: store.Table<Name, Screen> = store.Table(max_rows: 10_000),
  // The irrelevant settings. Reports keep all of theirs, so a declaration can be taken back.
  pub ignored: store.Table<(Scope, Name), Ignored> = store.Table(max_rows: 100_000),
  // By the screen's level, and the shader that's pinned to it.
  pub pins: store.Table<(Name, Name), Pin> = store.Table(max_rows: 100_000),
  pub playtests: Playtests = Playtests(),
  pub borrowing: Borrowing = Borrowing(),
}

pub State is store.Tables

pub State is saved_state.Stored {
  // This runs after every change, and nothing is saved if a rule is broken.
  fn rules(before: State, after: State, edit tx: saved_state.Tx) {
    is_forgetting_current = after.build is some(build) and after.playtests.is_forgetting(build)
    tx.guard_rule("the current build isn't being forgotten", not is_forgetting_current)

    // These are proved for every change, including any that's added later.
    if not tx.skips_proof {
      proved require if before.keeps_current() { after.keeps_current() }

      // **Pins.** None outlives its screen.
      proved require if before.has_screens_for_pins() { after.has_screens_for_pins() }

      // **Reports.** No change loses one, unless its build was already being forgotten.
      proved require every build: Name {
        before.playtests.is_marked(build) or after.playtests.keeps_rows(before.playtests, build)
      }

      // **Forgetting.** A build is only released once it has no fingerprint, and is in no list.
      proved require every build: Name {
        if before.playtests.is_marked(build) and not after.playtests.is_marked(build) {
          after.borrowing.has_no_trace_of(build)
        }
      }
    }
  }
}

// Best first. A build is off every list from the start of its FORGET, before the rows say so.
pub fn State.lenders_of(self, build: Name) -> List<Name> {
  claim every lender: Name {
    result.has(lender) == (@borrowing.lists(build, lender) and not @playtests.is_marked(lender))
  }

  @borrowing.declared_lenders(build).filter(lender => not @playtests.is_forgetting(lender))
}

// The builds whose reports go into a build's plans, best first.
pub fn State.builds_for(self, build: Name) -> List<Name> {
  claim result.first() == build and result[1..] == @lenders_of(build)

  [build] + @lenders_of(build)
}

pub spec fn State.is_pinned(self, screen: Name, shader: Name) -> Bool {
  @pins.row((screen, shader)) is not none
}

spec fn State.keeps_current(self) -> Bool {
  if @build is some(build) { not @playtests.is_marked(build) }
}

spec fn State.has_screens_for_pins(self) -> Bool {
  every screen: Name, shader: Name {
    if @is_pinned(screen, shader) { @screens.row(screen) is not none }
  }
}

pub proof fn new_state_keeps_rules() {
  claim State {}.keeps_current() and State {}.has_screens_for_pins()
}

pub const database = saved_state.Database<State>.new()
