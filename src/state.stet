// The stored data, and the rules that every change to it has to follow.
import server/saved_state
import server/store
import ./names { Equipment, Name }

pub const max_desks = 50_000

pub data Desk { equipment: Equipment }

pub type State { pub desks: store.Table<Name, Desk> = store.Table(max_rows: max_desks) }

pub State is store.Tables

pub const database = saved_state.Database<State>.new()

pub State is saved_state.Stored {
  fn rules(_before: State, _after: State, edit _tx: saved_state.Tx) {}
}
