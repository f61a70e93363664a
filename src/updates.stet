// Turns an event or a state into an update for one listener, with the description that they need.
import ./descriptions { Description }
import ./lineup { Lineup }
import ./numerals { numerals_in }
import ./things { Thing }
import ./topics { Topics }
import ./words

// The rest of the sentence after its subject, such as "has reached 180 degrees". It's passed on
// exactly as it came. It begins with a letter, so that it can't run into a number before it.
pub type Message = Text
  where words.starts_with_visible_letter(it) and not it.chars.any(c => c.is_unsafe_to_print())

// Stands for one state of one thing, from when its message changes until it next does. If an
// earlier message comes back, that's another version.
pub type Version = distinct Int

// `version` is none unless the event reports a state.
pub data Event { subject: Thing, message: Message, version: Version? = none }

pub type Update { pub readonly event: Frozen<Event>, pub readonly description: Description }

// An event, made ready to be worded for any number of listeners.
pub type Publication { pub readonly event: Frozen<Event>, pub readonly lineup: Lineup }
  claim @lineup.subject == @event.subject

// `things` is the whole household.
pub fn Publication.new(subject: Thing, message: Message, things: [Frozen<Thing>]) -> Publication {
  claim result.event.subject == subject and result.event.message == message
  claim result.lineup.things == things

  Publication { event: Frozen.of(Event { subject, message }), lineup: Lineup(subject, things) }
}

pub fn Publication.as_report(take self, version: Version) -> Publication {
  claim result.event.subject == old @event.subject and result.event.message == old @event.message
  claim result.event.version == version and result.lineup == old @lineup

  Publication { event: Frozen.of(Event { ..@event, version }), lineup: take @lineup }
}

// Whether the subject has a description, whatever a listener follows.
pub spec fn Publication.can_be_worded(self) -> Bool {
  every other in @lineup.things {
    other.id == @event.subject.id or @event.subject.stands_out_from(other)
  }
}

// Returns none if the listener doesn't follow the subject.
pub fn Publication.for_listener(self, topics: Topics) -> Update? {
  claim (result is not none) == topics.covers(@event.subject)
  claim if result is some(update) {
    update.event == @event and @lineup.shortest(topics) == update.description
  }

  // Nobody can take it for an update about some other thing that they follow.
  claim if result is some(update) {
    every thing in @lineup.things {
      if topics.covers(thing) and update.description.fits(thing) { thing.id == @event.subject.id }
    }
  }

  // Each numeral that they hear in the description is one of the subject's own.
  claim if result is some(update) {
    every numeral in numerals_in(update.description.spoken()) {
      @event.subject.has_numeral(numeral)
    }
  }

  if not topics.covers(@event.subject) { return none }
  Update { event: @event, description: describe(@lineup, topics) }
}

// Words the subject's states in a STATUS answer, for a listener who follows just those things.
pub fn for_status(
  subject: Thing,
  messages: [Frozen<Message>],
  followed: [Frozen<Thing>],
) -> List<Update> {
  claim result.size == messages.size
  claim every at, update in result {
    update.event.subject == subject
      and update.event.message == messages[at].value
      and Lineup(subject, followed).shortest(Topics.everything()) == update.description
  }

  // As for an event, nobody can take it for another thing, or hear a numeral that isn't its own.
  claim every update in result {
    every thing in followed {
      if update.description.fits(thing) { thing.id == subject.id }
    }
  }

  claim every update in result {
    every numeral in numerals_in(update.description.spoken()) { subject.has_numeral(numeral) }
  }

  // The listener's topics have been applied already, once for the whole answer, so every thing in
  // this lineup counts.
  description = describe(Lineup(subject, followed), Topics.everything())
  messages.map(message => Update {
    event: Frozen.of(Event { subject, message: message.value }),
    description,
  })
}

fn describe(lineup: Lineup, topics: Topics) -> Description {
  claim lineup.shortest(topics) == result
  claim every numeral in numerals_in(result.spoken()) { lineup.subject.has_numeral(numeral) }

  description = lineup.shortest(topics) else panic("the household never has two confusable things")
  proof descriptions.numerals_are_own(description, lineup.subject)
  description
}

// Nothing calls this. It proves that `for_listener` can't reach the panic in `describe` from a
// valid household, since `never panics` can't have a condition. For `for_status`, that's only
// tested.
pub fn wording_never_panics(publication: Publication, topics: Topics) -> Update? {
  proved require publication.can_be_worded()
  claim never panics

  prove every other in publication.lineup.things {
    other.id == publication.event.subject.id
      or not descriptions.full(publication.event.subject).fits(other)
  } by {
    descriptions.full_loses_nothing(publication.event.subject, other)
  }

  publication.for_listener(topics)
}
