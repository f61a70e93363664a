// What one listener has just been told, and the wording of the next sentence. Every sentence that's
// sent to a listener comes from here, or "it" could refer to the wrong one.
import unicode
import ./descriptions { Description }
import ./things { Thing }
import ./updates { Event, Message, Update }

const pronoun_lifetime = 30s

// The first and last code point of each range of characters that can end a sentence.
const sentence_terminals =
  unicode.property_ranges("Sentence_Terminal") else panic("Unicode has that property")

// The subject of the last sentence. It's the whole thing and not just its id, since the listener
// wouldn't know a thing that has been described again as "it".
data Mention { subject: Thing, at: MonotonicTime }

pub type Conversation { mention: Mention? = none, last_event: Frozen<Event>? = none }

pub fn Conversation.new() -> Conversation {
  claim result.mention is none and result.last_event is none

  Conversation {}
}

// Whether the sentence is these words and then the message, with a full stop added if it has none.
spec fn says(sentence: [u8], opening: [u8], message: [u8]) -> Bool {
  has_stop = [".", "!", "?"].any(stop => message.ends_with(stop))
  sentence == opening + " " + message + if has_stop { "" } else { "." }
}

// Whether each stop in the message is its last character or a decimal point. It begins with a
// letter, so its first character isn't one.
spec fn is_one_sentence(message: Str) -> Bool {
  chars = message.chars.remaining()
  every at in 1..chars.size - 1 {
    match chars[at] {
      '.' => (chars[at - 1] is '0'..='9' | ' ' | '-' | '+') and chars[at + 1] is '0'..='9'
      '!' | '?' | '…' | '。' | '！' | '？' => false
      else => not is_sentence_terminal(chars[at])
    }
  }
}

spec fn Conversation.has_just_announced(self, event: Event, now: MonotonicTime) -> Bool {
  @last_event is some(last)
    and last == event
    and (@mention is not none) == is_one_sentence(event.message)
    and if @mention is some(mention) { mention.subject == event.subject and mention.at == now }
}

// Returns the sentence for an update that's about to be sent.
pub fn Conversation.tell(edit self, update: Update, now: MonotonicTime) -> Text {
  spec is_fresh =
    old @mention is some(last) and last.subject == update.event.subject and now - last.at < 30s

  claim result.starts_with("It ") == is_fresh
  claim if is_fresh {
    says(result, "It", update.event.message)
  } else {
    says(result, "The " + update.description.spoken(), update.event.message)
  }

  claim @has_just_announced(update.event, now)

  event = update.event
  opening = if @has_just_mentioned(event.subject, now) { "It" } else { named(update.description) }
  @last_event = event
  @announce(opening, event, now)
}

// Returns the last update with its subject's full description. The things that are followed may
// have changed since then, so that the description would now point to none of them, or to another.
pub fn Conversation.repeat_in_full(
  edit self,
  followed: [Frozen<Thing>],
  now: MonotonicTime,
) -> Text {
  claim if old @last_event is some(last)
      and descriptions.full(last.subject).singles_out(last.subject.id, followed) {
    says(result, "The " + descriptions.full(last.subject).spoken(), last.message)
      and @has_just_announced(last, now)
  } else {
    @mention is none
      and result
        == if old @last_event is none {
          "There has been no update yet."
        } else {
          "The last update is out of date."
        }
  }

  claim @last_event == old @last_event

  event = copy @last_event else return @remark("There has been no update yet.")
  description = descriptions.full(event.subject)
  if not description.singles_out(event.subject.id, followed) {
    return @remark("The last update is out of date.")
  }

  @announce(named(description), event, now)
}

pub fn Conversation.report_missed(edit self, count: Size) -> Text {
  claim result
    == "You missed "
      + decimal_with_commas(count)
      + if count == 1 { " update." } else { " updates." }
  claim @mention is none and @last_event == old @last_event

  @remark("You missed {count.with_noun("update", "updates")}.")
}

pub fn Conversation.report_nothing(edit self) -> Text {
  claim result == "There is nothing to report."
  claim @mention is none and @last_event == old @last_event

  @remark("There is nothing to report.")
}

fn Conversation.announce(edit self, opening: Str, event: Event, now: MonotonicTime) -> Text {
  @mention = Mention { subject: event.subject, at: now }
  if has_several_sentences(event.message) { @mention = none }
  sentence(opening, event.message)
}

// A sentence that isn't about a thing leaves nothing for "it" to refer to.
fn Conversation.remark(edit self, text: Str) -> Text {
  @mention = none
  text
}

fn Conversation.has_just_mentioned(self, thing: Thing, now: MonotonicTime) -> Bool {
  @mention is some(mention) and mention.subject == thing and now - mention.at < pronoun_lifetime
}

// After "is open. The cat is out", the last sentence's subject isn't the thing. Any stop before
// the end counts, apart from a decimal point, since a needless description does less harm.
fn has_several_sentences(message: Message) -> Bool {
  claim result == not is_one_sentence(message)

  chars = message.char_list()
  any at in 1..chars.size - 1 {
    is_stop(chars[at]) and not is_decimal_point(chars[at - 1], chars[at], chars[at + 1])
  }
}

// The commonest stops are listed, so that the proofs about them don't rest on the library's table.
fn is_stop(c: Char) -> Bool {
  c is '.' | '!' | '?' | '…' | '。' | '！' | '？' or (Int(c) > 127 and is_sentence_terminal(c))
}

fn is_sentence_terminal(c: Char) -> Bool {
  any at in 0..sentence_terminals.size / 2 {
    sentence_terminals[2 * at] <= Int(c) <= sentence_terminals[2 * at + 1]
  }
}

// The point in "1.5" or "-.5" is one, but not the point in "is open.2 cats are in".
fn is_decimal_point(before: Char, c: Char, after: Char) -> Bool {
  (before is '0'..='9' | ' ' | '-' | '+') and c == '.' and after.is_digit()
}

fn named(description: Description) -> Text { "The {description.text()}" }

fn sentence(opening: Str, message: Message) -> Text {
  has_stop = message.bytes.last() is some('.' | '!' | '?')
  if has_stop { "{opening} {message}" } else { "{opening} {message}." }
}
