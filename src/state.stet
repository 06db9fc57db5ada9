// The stored catalog, and the rules that every change to it has to pass.
import server/saved_state { Tx }
import server/store
import ./description { Description, Kind }

// A board or an overlay in the catalog.
pub data Entry { description: Description }

// An entry's key is its kind's name, and then its own.
pub type State { pub entries: store.Table<(Text, Text), Entry> = store.Table() }
pub State is store.Tables

pub const database = saved_state.Database<State>.new()

pub fn State.count(self, kind: Kind) -> Int { @entries.count_under(kind.name) }

pub State is saved_state.Stored {
  keeps_members = true

  fn rules(_before: State, _after: State, edit _tx: Tx) {}
}
