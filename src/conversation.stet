// What one listener has just been told, and the wording of the next sentence. Every sentence that's
// sent to a listener comes from here, or "it" could refer to the wrong one.
import ./descriptions { Description }
import ./things { Thing }
import ./updates { Event, Message, Update }

const pronoun_lifetime = 30s

// The subject of the last sentence. It's the whole thing and not just its id, since the listener
// wouldn't know a thing that has been described again as "it".
data Mention { subject: Thing, at: MonotonicTime }

pub type Conversation { mention: Mention? = none, last_event: Frozen<Event>? = none }

pub fn Conversation.new() -> Conversation { Conversation {} }

// Returns the sentence for an update that's about to be sent.
pub fn Conversation.tell(edit self, update: Update, now: MonotonicTime) -> Text {
  event = update.event
  opening = if @has_just_mentioned(event.subject, now) { "It" } else { named(update.description) }
  @last_event = event
  @announce(opening, event, now)
}

// Returns the last update with its subject's full description. The things that are followed may
// have changed since then, so that the description would now point to none of them, or to another.
pub fn Conversation.repeat_in_full(
  edit self,
  followed: [Frozen<Thing>],
  now: MonotonicTime,
) -> Text {
  event = copy @last_event else return @remark("There has been no update yet.")
  description = descriptions.full(event.subject)
  if not description.singles_out(event.subject.id, followed) {
    return @remark("The last update is out of date.")
  }

  @announce(named(description), event, now)
}

pub fn Conversation.report_missed(edit self, count: Size) -> Text {
  @remark("You missed {count.with_noun("update", "updates")}.")
}

fn Conversation.announce(edit self, opening: Str, event: Event, now: MonotonicTime) -> Text {
  @mention = Mention { subject: event.subject, at: now }
  if has_several_sentences(event.message) { @mention = none }
  sentence(opening, event.message)
}

// A sentence that isn't about a thing leaves nothing for "it" to refer to.
fn Conversation.remark(edit self, text: Str) -> Text {
  @mention = none
  text
}

fn Conversation.has_just_mentioned(self, thing: Thing, now: MonotonicTime) -> Bool {
  @mention is some(mention) and mention.subject == thing and now - mention.at < pronoun_lifetime
}

// After "is open. The cat is out", the last sentence's subject isn't the thing.
fn has_several_sentences(message: Message) -> Bool {
  [". ", "! ", "? "].any(stop => message.contains(stop))
}

fn named(description: Description) -> Text { "The {description.text()}" }

fn sentence(opening: Str, message: Message) -> Text {
  has_stop = message.bytes.last() is some('.' | '!' | '?')
  if has_stop { "{opening} {message}" } else { "{opening} {message}." }
}
