// The things in the house. They're saved, since a broker that forgot one of two lamps in a restart
// would call the other "the lamp".
import server/saved_state
import server/store
import ./descriptions
import ./rejection { Rejection }
import ./things { Id, Thing }

pub const max_things = 1_000

// Each event looks at all the things, so they're Frozen, which lets a list of them share the rows.
pub type Household { things: store.Table<Id, Frozen<Thing>> = store.Table(max_rows: max_things) }

pub Household is store.Tables

pub const database = saved_state.Database<Household>.new()

pub Household is saved_state.Stored {
  // This runs after every change, and nothing is saved if the rule is broken.
  fn rules(before: Household, after: Household, edit tx: saved_state.Tx) {
    all_distinct = after.things.all_changes(before.things, (_, _, changed) => {
      changed is not some(thing) or after.confusable_with(thing) is none
    })

    tx.guard_rule("every thing can be told from all the others", all_distinct)
  }
}

pub fn Household.all(self) -> List<Frozen<Thing>> { @things.all().values() }

// Adds a thing, or replaces the one that has its id.
pub fn Household.put(edit self, thing: Thing) {
  if @things.size() >= max_things and not @things.has(thing.id) { fail Rejection.full }
  if @confusable_with(thing) is some(other) { fail Rejection.confusable(other) }
  @things.put(thing.id, Frozen.of(thing))
}

pub fn Household.remove(edit self, id: Id) {
  if not @things.has(id) { fail Rejection.missing }
  @things.remove(id)
}

fn Household.confusable_with(self, thing: Thing) -> Id? {
  @all()
    .first_where(other => other.id != thing.id and descriptions.are_confusable(thing, other))?.id
}
