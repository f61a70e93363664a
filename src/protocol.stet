// Parses a line into a request. README.md lists the commands.
import ./rejection { Rejection }
import ./things { Features, Id, Kind, Thing }
import ./topics { Topic }
import ./updates { Message }
import ./words { Phrase }

pub type Request =
  | thing(Thing)
  | remove(Id)
  | event(Id, Message)
  | follow(Topic)
  | unfollow(Topic)
  | repeat_in_full

pub fn parse(line: [u8]) -> Request {
  (command, rest) = first_word(line.utf8() else fail Rejection.unknown)
  match command {
    "THING" => :thing(parse_thing(rest))
    "REMOVE" => :remove(parse_id(rest))
    "EVENT" => {
      (id, message) = first_word(rest)
      :event(parse_id(id), Message.of(message) else fail Rejection.bad(:message))
    }
    "FOLLOW" => :follow(parse_topic(rest))
    "UNFOLLOW" => :unfollow(parse_topic(rest))
    "FULL" if rest.is_empty() => :repeat_in_full
    else => fail Rejection.unknown
  }
}

// Returns the first word, and what follows it.
fn first_word(text: Str) -> (Str, Str) {
  (word, rest) = text.trim().cut(' ')
  (word, (rest else "").trim())
}

// Reads "lamp-1 lamp, living room, tall, red".
fn parse_thing(text: Str) -> Thing {
  (id, rest) = first_word(text)
  if has_comma_in_number(rest) { fail Rejection.bad(:number) }
  parts = rest.split(',').list()
  Thing {
    id: parse_id(id),
    kind: parse_kind(parts[0]),
    room: parse_room(parts.get(1) else fail Rejection.bad(:room)),
    features: parse_features(parts[2..]),
  }
}

// Cutting "1,200 watt" at its comma would make "200 watt" a feature, which could be said alone. Nor
// can the comma be kept, since in "bedroom 2,100 watt" it may be meant to end the room.
fn has_comma_in_number(text: Str) -> Bool {
  any at in 2..text.size {
    text[at - 2].is_digit() and text[at - 1] == ',' and text[at].is_digit()
  }
}

fn parse_topic(text: Str) -> Topic {
  match first_word(text) {
    ("all", "") => :all
    ("room", room) => :room(parse_room(room))
    ("kind", kind) => :kind(parse_kind(kind))
    ("thing", id) => :thing(parse_id(id))
    else => fail Rejection.bad(:topic)
  }
}

fn parse_id(text: Str) -> Id { Id.of(text) else fail Rejection.bad(:id) }

fn parse_kind(text: Str) -> Kind {
  phrase = words.parse_phrase(text) else fail Rejection.bad(:kind)
  Kind.of(phrase) else fail Rejection.bad(:kind)
}

fn parse_room(text: Str) -> Phrase { words.parse_phrase(text) else fail Rejection.bad(:room) }

fn parse_features(texts: [Str]) -> Features {
  var features = List<Phrase>()
  for text in texts {
    features.push_unique(words.parse_phrase(text) else fail Rejection.bad(:features))
  }

  Features.of(features) else fail Rejection.bad(:features)
}
