// The things in the house. They're saved, since a broker that forgot one of two lamps in a restart
// would call the other "the lamp".
import server/saved_state
import server/store
import ./rejection { Rejection }
import ./things { Id, Thing }

pub const max_things = 1_000

pub type Household { things: store.Table<Id, Thing> = store.Table(max_rows: max_things) }

pub Household is store.Tables

pub const database = saved_state.Database<Household>.new()

pub Household is saved_state.Stored {
  fn rules(_before: Household, _after: Household, edit _tx: saved_state.Tx) {}
}

pub fn Household.all(self) -> List<Thing> { @things.all().values() }

// Adds a thing, or replaces the one that has its id.
pub fn Household.put(edit self, thing: Thing) {
  if @things.size() >= max_things and not @things.has(thing.id) { fail Rejection.full }
  @things.put(thing.id, thing)
}
