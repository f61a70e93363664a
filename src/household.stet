// The things in the house. They're saved, since a broker that forgot one of two lamps in a restart
// would call the other "the lamp".
import server/saved_state
import server/store
import ./descriptions
import ./rejection { Rejection }
import ./things { Id, Thing }
import ./updates { Message, Publication }

pub const max_things = 1_000

// Stands for one thing, until it's removed or described differently. A state is only held for its
// edition, so it's forgotten at the moment when such a change is saved, whichever task runs next.
pub type Edition = distinct Int

// Each event looks at all the things, so they're Frozen, which lets a list of them share the rows.
// A thing that hasn't changed since the broker started has no row in `editions`, and is edition 0.
// `last_edition` is a table since any other field would be saved.
pub type Household {
  things: store.Table<Id, Frozen<Thing>> = store.Table(max_rows: max_things),
  editions: store.Table<Id, Edition, store.Unsaved> = store.Table(),
  last_edition: store.Table<Int, Int, store.Unsaved> = store.Table(),  // one row, under 0
}

pub fn Household.new() -> Household { Household {} }

pub Household is store.Tables

pub const database = saved_state.Database<Household>.new()

pub Household is saved_state.Stored {
  // This runs after every change, and nothing is saved if the rule is broken.
  fn rules(before: Household, after: Household, edit tx: saved_state.Tx) {
    all_distinct = after.things.all_changes(before.things, (_, _, changed) => {
      changed is not some(thing) or after.confusable_with(thing) is none
    })

    kept_all_distinct = tx.keeps_rule("every thing can be told from all the others", all_distinct)
    proved require kept_all_distinct
    if not tx.skips_proof {
      proved require if before.is_valid() { after.is_valid() }
    }
  }
}

// Whether each thing is filed under its own id, and can be told from all the others.
pub spec fn Household.is_valid(self) -> Bool {
  every id: Id {
    if @things.row(id) is some(thing) { thing.id == id and @is_distinct(thing) }
  }
}

spec fn Household.is_distinct(self, thing: Thing) -> Bool {
  every id: Id {
    if @things.row(id) is some(other) and other.id != thing.id {
      descriptions.can_be_told_apart(thing, other)
    }
  }
}

pub proof fn new_household_is_valid() { claim Household {}.is_valid() }

pub fn Household.all(self) -> List<Frozen<Thing>> {
  claim every id: Id {
    if @things.row(id) is some(thing) { result.has(thing) }
  }

  claim every thing in result {
    any id: Id { @things.row(id) == thing }
  }

  @things.all().values()
}

pub fn Household.thing(self, id: Id) -> Frozen<Thing> {
  claim succeeds == (@things.row(id) is not none)
  claim if succeeds { @things.row(id) == result }

  @things.get(id) else fail Rejection.missing
}

pub fn Household.edition(self, id: Id) -> Edition? {
  if @things.has(id) { @editions.get(id) else Edition(0) } else { none }
}

fn Household.edition_count(self) -> Int { @last_edition.get(0) else 0 }

// Adds a thing, or replaces the one that has its id.
pub fn Household.put(edit self, thing: Thing) {
  spec has_capacity = old @things.size() < 1_000 or (old @things).row(thing.id) is not none
  claim succeeds == (has_capacity and (old self).is_distinct(thing))
  claim if succeeds {
    @things.row(thing.id) is some(saved)
      and saved == thing
      and @things.differs_only_at(old @things, thing.id)
  } else {
    identical(self, old self)
  }

  // The same description keeps its edition, and any other gets the next number.
  claim if succeeds and (old @things).row(thing.id)?.value != thing {
    @edition(thing.id) is some(edition)
      and Int(edition) == @edition_count()
      and @edition_count() > (old self).edition_count()
  } else {
    @edition(thing.id) == (old self).edition(thing.id)
      and @edition_count() == (old self).edition_count()
  }

  claim every id: Id { id == thing.id or @edition(id) == (old self).edition(id) }

  if @things.size() >= max_things and not @things.has(thing.id) { fail Rejection.full }
  if @confusable_with(thing) is some(other) { fail Rejection.confusable(other) }
  if @things.get(thing.id)?.value != thing {
    edition = @edition_count() + 1
    @last_edition.put(0, edition)
    @editions.put(thing.id, Edition(edition))
  }

  @things.put(thing.id, Frozen.of(thing))
}

pub fn Household.remove(edit self, id: Id) {
  claim succeeds == ((old @things).row(id) is not none)
  claim @things.row(id) is none and @things.differs_only_at(old @things, id)
  claim @edition(id) is none and @edition_count() == (old self).edition_count()
  claim every other: Id { other == id or @edition(other) == (old self).edition(other) }

  if not @things.has(id) { fail Rejection.missing }
  @things.remove(id)
  @editions.remove(id)
}

// Sets an event's subject beside all the things in the house, ready to be worded for each listener.
pub fn Household.publication(self, id: Id, message: Message) -> Publication {
  claim succeeds == (@things.row(id) is not none)
  claim if succeeds {
    @things.row(id) is some(subject)
      and result.event.subject == subject
      and result.event.message == message
  }

  claim if succeeds {
    every other: Id {
      if @things.row(other) is some(thing) { result.lineup.things.has(thing) }
    }
      and every thing in result.lineup.things {
        any other: Id { @things.row(other) == thing }
      }
  }

  claim if succeeds and @is_valid() { result.can_be_worded() }

  Publication(@thing(id), message, @all())
}

fn Household.confusable_with(self, thing: Thing) -> Id? {
  claim (result is none) == @is_distinct(thing)

  @all()
    .first_where(other => other.id != thing.id and descriptions.are_confusable(thing, other))?.id
}
