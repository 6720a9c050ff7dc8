// The stored data. A method that fails with a Rejection has changed nothing.
import server/saved_state
import server/store
import ./model { Model }
import ./rejection { Rejection }
import ./units { Name }

const max_models = 10_000

pub type State { models: store.Table<Name, Model> = store.Table(max_rows: max_models) }

pub State is store.Tables

pub const database = saved_state.Database<State>.new()

pub State is saved_state.Stored {
  fn rules(_before: State, _after: State, edit _tx: saved_state.Tx) {}
}

// Replaces any model that has this name.
pub fn State.define_model(edit self, name: Name, model: Model) {
  if not @models.has(name) and @models.size() >= max_models { fail Rejection.full }
  @models.put(name, model)
}
