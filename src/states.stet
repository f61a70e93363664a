// The latest report of each aspect of each thing, and who has been sent it. None of it is saved.
import shared_state { Table, Visitor }
import ./audience { ListenerId }
import ./household { Edition, Household }
import ./rejection { Rejection }
import ./things { Id }
import ./updates { Message, Version }

const max_name_size = 32
const max_states_per_thing = 8

// What appliances call one aspect of a thing. It's never spoken.
pub type Name = Text
  where 1 <= it.size <= max_name_size and it.bytes.all(c => c is 'a'..='z' | '0'..='9')

// `sent_to` has the listeners who have been sent this version.
pub data State { message: Frozen<Message>, version: Version, sent_to: List<ListenerId> = [] }

data Held { edition: Edition, named: Map<Name, State> = Map() }

pub type States { things: Table<Id, Held> = Table(), last_version: Int = 0 }

pub fn States.new() -> States { States {} }

pub fn States.visit_tables(edit self, edit visitor: Visitor) { @things.visit(edit visitor) }

fn States.held(self, household: Household, id: Id) -> read Held? {
  held = try @things.get(id)
  if held.edition == household.edition(id) { held } else { none }
}

// Returns the state that's held, if a report with this message would only repeat it.
pub fn States.repeated(self, household: Household, id: Id, name: Name, message: Message) -> State? {
  state = try @held(household, id)?.named.get(name)
  if state.message.value == message { state } else { none }
}

// Holds the message as a new version, which nobody has been sent.
pub fn States.replace(
  edit self,
  household: Household,
  id: Id,
  name: Name,
  message: Message,
) -> Version {
  edition = household.edition(id) else fail Rejection.missing

  // The forgotten states make way, so there are never more rows than a household has room for.
  if @held(household, id) is none {
    @things.retain((other, held) => held.edition == household.edition(other))
  }

  edit held = @things.get_or_insert(id, Held { edition })
  if held.named.size >= max_states_per_thing and not held.named.has(name) { fail Rejection.full }
  @last_version += 1
  held.named[name] = State { message: Frozen.of(message), version: Version(@last_version) }
  Version(@last_version)
}

pub fn States.clear(edit self, household: Household, id: Id, name: Name) {
  if @held(household, id)?.named.has(name) != true { fail Rejection.missing }
  @things.at_to_edit(id).named.swap_remove(name)
}

// Returns the messages of a thing's states in order of name, and counts them as sent.
pub fn States.give_all(
  edit self,
  household: Household,
  id: Id,
  listener: ListenerId,
) -> List<Frozen<Message>> {
  if @held(household, id) is none { return [] }
  edit named = @things.at_to_edit(id).named
  for _, edit state in named { state.sent_to.push_unique(listener) }

  named.keys().sorted().map(name => named[name].message)
}

// Does nothing if that version has been replaced since it was queued.
pub fn States.mark_sent(edit self, id: Id, version: Version, listener: ListenerId) {
  edit held = @things.get_to_edit(id) else return
  for _, edit state in held.named {
    if state.version == version { state.sent_to.push_unique(listener) }
  }
}

// A listener's id is never used again, so this only frees the memory.
pub fn States.forget_listener(edit self, listener: ListenerId) {
  ids = @things.keys_where((_, held) => held.named.any((_, state) => state.sent_to.has(listener)))
  for id in ids {
    for _, edit state in @things.at_to_edit(id).named {
      state.sent_to.retain(other => other != listener)
    }
  }
}
