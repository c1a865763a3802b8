// The stored data.
import server/saved_state
import server/store
import ./playtests { Playtests }
import ./units { Micros, Name }

pub data Screen { allowance: Micros }

pub type State {
  // The loading screens, by the level that each one loads.
  pub screens: store.Table<Name, Screen> = store.Table(max_rows: 10_000),
  pub playtests: Playtests = Playtests(),
}

pub State is store.Tables

pub State is saved_state.Stored {
  fn rules(_before: State, _after: State, edit _tx: saved_state.Tx) {}
}

pub const database = saved_state.Database<State>.new()
