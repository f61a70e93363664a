// The latest report of each aspect of each thing, and who has been sent it. None of it is saved.
import shared_state { Table, Visitor }
import ./audience { ListenerId }
import ./household { Edition, Household }
import ./rejection { Rejection }
import ./things { Id, Thing }
import ./updates { Message, Version }

const max_name_size = 32
const max_states_per_thing = 8

// What appliances call one aspect of a thing. It's never spoken.
pub type Name = Text
  where 1 <= it.size <= max_name_size and it.bytes.all(c => c is 'a'..='z' | '0'..='9')

// `sent_to` has the listeners who have been sent this version.
pub data State { message: Frozen<Message>, version: Version, sent_to: List<ListenerId> = [] }

// The messages of one thing's states, in order of name.
pub data Standing { subject: Frozen<Thing>, messages: List<Frozen<Message>> }

data Held { edition: Edition, named: Map<Name, State> = Map() }

pub type States { things: Table<Id, Held> = Table(), last_version: Int = 0 }

pub fn States.new() -> States { States {} }

pub fn States.visit_tables(edit self, edit visitor: Visitor) { @things.visit(edit visitor) }

// The state that's held while the household is like this.
pub spec fn States.get(self, household: Household, id: Id, name: Name) -> State? {
  held = try @things.get(id)
  if held.edition == household.edition(id) { held.named.get(name) } else { none }
}

pub spec fn States.has_capacity(self, household: Household, id: Id, name: Name) -> Bool {
  held = @things.get(id) else return true
  held.edition != household.edition(id) or held.named.has(name) or held.named.size < 8
}

pub spec fn States.differs_only_at(
  self,
  before: States,
  household: Household,
  id: Id,
  name: Name,
) -> Bool {
  every other: Id {
    every other_name: Name {
      (other == id and other_name == name)
        or @get(household, other, other_name) == before.get(household, other, other_name)
    }
  }
}

// Whether the state is as it was, except that it may now count as sent to that listener.
pub spec fn is_marked(before: State?, after: State?, listener: ListenerId, is_sent: Bool) -> Bool {
  was = before else return after is none
  now = after else return false
  now.message == was.message and now.version == was.version and every other: ListenerId {
    now.sent_to.has(other) == (was.sent_to.has(other) or (is_sent and other == listener))
  }
}

fn States.held(self, household: Household, id: Id) -> read Held? {
  held = try @things.get(id)
  if held.edition == household.edition(id) { held } else { none }
}

// Returns the state that's held, if a report with this message would only repeat it.
pub fn States.repeated(self, household: Household, id: Id, name: Name, message: Message) -> State? {
  claim if @get(household, id, name) is some(held) and held.message.value == message {
    result == held
  } else {
    result is none
  }

  state = try @held(household, id)?.named.get(name)
  if state.message.value == message { state } else { none }
}

// Holds the message as a new version, which nobody has been sent.
pub fn States.replace(
  edit self,
  household: Household,
  id: Id,
  name: Name,
  message: Message,
) -> Version {
  claim succeeds
    == (household.edition(id) is not none and (old self).has_capacity(household, id, name))
  claim @differs_only_at(old self, household, id, name)
  claim if succeeds {
    @get(household, id, name) is some(state)
      and state.message.value == message
      and state.version == result
      and state.sent_to.is_empty()
      and Int(result) == @last_version
      and @last_version > old @last_version
  }

  edition = household.edition(id) else fail Rejection.missing

  if @held(household, id) is none {
    @drop_forgotten(household)
    @things.put(id, Held { edition })
  }

  edit held = @things.at_to_edit(id)
  if held.named.size >= max_states_per_thing and not held.named.has(name) { fail Rejection.full }
  @last_version += 1
  held.named[name] = State { message: Frozen.of(message), version: Version(@last_version) }
  Version(@last_version)
}

// This comes before each new row, so there are never more rows than a full household has things.
fn States.drop_forgotten(edit self, household: Household) {
  claim @last_version == old @last_version
  claim every id: Id {
    every name: Name {
      @get(household, id, name) == (old self).get(household, id, name)
    }
  }

  for id in @things.keys() {
    if @held(household, id) is none { @things.remove(id) }
  }
}

pub fn States.clear(edit self, household: Household, id: Id, name: Name) {
  claim succeeds == ((old self).get(household, id, name) is not none)
  claim @get(household, id, name) is none and @differs_only_at(old self, household, id, name)

  if @held(household, id)?.named.has(name) != true { fail Rejection.missing }
  @things.at_to_edit(id).named.swap_remove(name)
}

// Returns how those of the subjects that have any states stand, and counts the states as sent.
pub fn States.give_standings(
  edit self,
  household: Household,
  subjects: [Frozen<Thing>],
  listener: ListenerId,
) -> List<Standing> {
  claim every standing in result {
    subjects.has(standing.subject) and not standing.messages.is_empty()
  }

  // Just the subjects' states now count as sent, and each of those is in the answer.
  claim every id: Id {
    every name: Name {
      is_marked(
        (old self).get(household, id, name),
        @get(household, id, name),
        listener,
        subjects.any(subject => subject.id == id),
      )
    }
  }

  claim every subject in subjects {
    every name: Name {
      if (old self).get(household, subject.id, name) is some(state) {
        tells(result, subject, state)
      }
    }
  }

  var found = List<Standing>()
  for at, subject in subjects {
    invariant every id: Id {
      every name: Name {
        is_marked(
          (old self).get(household, id, name),
          @get(household, id, name),
          listener,
          subjects[..at].any(done => done.id == id),
        )
      }
    }

    invariant every done in subjects[..at] {
      every name: Name {
        if (old self).get(household, done.id, name) is some(state) { tells(found, done, state) }
      }
    }

    messages = @give_all(household, subject.id, listener)
    if not messages.is_empty() { found.push(Standing { subject, messages }) }
  }

  found
}

pub spec fn tells(standings: [Standing], subject: Thing, state: State) -> Bool {
  any standing in standings {
    standing.subject == subject and standing.messages.has(state.message)
  }
}

// Returns the messages of a thing's states in order of name, and counts them as sent.
fn States.give_all(
  edit self,
  household: Household,
  id: Id,
  listener: ListenerId,
) -> List<Frozen<Message>> {
  claim every other: Id {
    every name: Name {
      is_marked(
        (old self).get(household, other, name),
        @get(household, other, name),
        listener,
        other == id,
      )
    }
  }

  claim every name: Name {
    if (old self).get(household, id, name) is some(state) { result.has(state.message) }
  }

  if @held(household, id) is none { return [] }
  edit held = @things.at_to_edit(id)
  held.mark_sent(listener, only: none)
  held.named.keys().sorted().map(name => held.named[name].message)
}

// Does nothing if that version has been replaced since it was queued.
pub fn States.mark_sent(edit self, id: Id, version: Version, listener: ListenerId) {
  claim every household: Household {
    every other: Id {
      every name: Name {
        was = (old self).get(household, other, name)
        is_marked(
          was,
          @get(household, other, name),
          listener,
          other == id and was?.version == version,
        )
      }
    }
  }

  edit held = @things.get_to_edit(id) else return
  held.mark_sent(listener, only: version)
}

fn Held.mark_sent(edit self, listener: ListenerId, only: Version?) {
  claim @edition == old @edition
  claim every name: Name {
    was = (old @named).get(name)
    is_marked(was, @named.get(name), listener, only is none or was?.version == only)
  }

  for _, edit state in @named {
    if only is none or state.version == only { state.sent_to.push_unique(listener) }
  }
}

// A listener's id is never used again, so this only frees the memory.
pub fn States.forget_listener(edit self, listener: ListenerId) {
  ids = @things.keys_where((_, held) => held.named.any((_, state) => state.sent_to.has(listener)))
  for id in ids {
    for _, edit state in @things.at_to_edit(id).named {
      state.sent_to.retain(other => other != listener)
    }
  }
}
