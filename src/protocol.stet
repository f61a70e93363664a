// Parses a line into a request. README.md lists the commands.
import ./numerals { numerals_in, numerals_in_each }
import ./rejection { Rejection }
import ./states { Name }
import ./things { Features, Id, Kind, Thing, noun_begins_with_letter }
import ./topics { Topic }
import ./updates { Message }
import ./words { Phrase, lower_case_keeps_numerals }

pub type Request =
  | thing(Thing)
  | remove(Id)
  | event(Id, Message)
  | state(Id, Name, Message)
  | clear(Id, Name)
  | follow(Topic)
  | unfollow(Topic)
  | status(Topic)
  | repeat_in_full

pub fn parse(line: [u8]) -> Request {
  // A thing has the numerals that its line has, each one whole, and no others.
  claim if succeeds and result is :thing(thing) and lower_case_keeps_numerals() {
    every numeral: List<u8> {
      numerals_in(line).has(numeral)
        == (numerals_in(thing.id).has(numeral) or thing.has_numeral(numeral))
    }
  }

  // A message is the end of its line, with every numeral that comes after the id.
  claim if succeeds and result is :event(id, message) {
    line.trim().ends_with(message) and numerals_in(line) == numerals_in(id) + numerals_in(message)
  }

  // A state's message is the end of its line too, with every numeral that comes after the name.
  claim if succeeds and result is :state(id, name, message) {
    line.trim().ends_with(message)
      and numerals_in(line) == numerals_in(id) + numerals_in(name) + numerals_in(message)
  }

  // A kind's noun, by which it's followed, is never a number in digits.
  claim if succeeds and kind_in(result) is some(kind) { noun_begins_with_letter(kind) }

  prove numerals_in("STATE").is_empty()
  prove numerals_in("THING").is_empty() and numerals_in("EVENT").is_empty()
  (command, rest) = first_word(line.utf8() else fail Rejection.unknown)
  match command {
    "THING" => {
      (id, description) = first_word(rest)
      :thing(parse_thing(parse_id(id), description))
    }
    "REMOVE" => :remove(parse_id(rest))
    "EVENT" => {
      (id, message) = first_word(rest)
      :event(parse_id(id), parse_message(message))
    }
    "STATE" => {
      (id, report) = first_word(rest)
      subject = parse_id(id)
      (name, message) = parse_state(report)
      :state(subject, name, message)
    }
    "CLEAR" => {
      (id, name) = first_word(rest)
      :clear(parse_id(id), parse_name(name))
    }
    "FOLLOW" => :follow(parse_topic(rest))
    "UNFOLLOW" => :unfollow(parse_topic(rest))
    "STATUS" => :status(parse_topic(rest) catch _ { fail Rejection.bad(:topic) })
    "FULL" if rest.is_empty() => :repeat_in_full
    else => fail Rejection.unknown
  }
}

spec fn kind_in(request: Request) -> Kind? {
  match request {
    :thing(thing) => thing.kind
    :follow(:kind(kind)) | :unfollow(:kind(kind)) | :status(:kind(kind)) => kind
    else => none
  }
}

// Returns the first word, and what follows it.
fn first_word(text: Str) -> (Str, Str) {
  claim numerals_in(text) == numerals_in(result.0) + numerals_in(result.1)
  claim text.trim().ends_with(result.1) and result.1.trim() == result.1

  (word, rest) = text.trim().cut(' ')
  proof numerals.kept_by_trim(text)
  proof numerals.apart(word, ' ', rest else "")
  (word, (rest else "").trim())
}

// Reads "lamp, living room, tall, red".
fn parse_thing(id: Id, text: Str) -> Thing {
  claim (fails :bad(:number)) == numerals.has_grouped_digits(text)
  claim if succeeds { result.id == id }
  claim if succeeds and lower_case_keeps_numerals() {
    every numeral: List<u8> {
      result.has_numeral(numeral) == numerals_in(text).has(numeral)
    }
  }

  if has_comma_in_number(text) { fail Rejection.bad(:number) }
  fields = text.split(',').list()
  proof numerals.kept_by_split(text)
  prove every numeral: List<u8> {
    numerals_in(text).has(numeral) == any field in fields { numerals_in(field).has(numeral) }
  }

  Thing {
    id,
    kind: parse_kind(fields[0]),
    room: parse_room(fields.get(1) else fail Rejection.bad(:room)),
    features: parse_features(fields[2..]),
  }
}

// Cutting "1,200 watt" at its comma would make "200 watt" a feature, which could be said alone. Nor
// can the comma be kept, since in "bedroom 2,100 watt" it may be meant to end the room.
fn has_comma_in_number(text: Str) -> Bool {
  claim result == numerals.has_grouped_digits(text)

  any at in 2..text.size {
    text[at - 2].is_digit() and text[at - 1] == ',' and text[at].is_digit()
  }
}

// Reads "temp: reads 20 degrees".
fn parse_state(text: Str) -> (Name, Message) {
  claim if succeeds {
    numerals_in(text) == numerals_in(result.0) + numerals_in(result.1)
      and text.trim().ends_with(result.1)
  }

  (name, rest) = text.cut(':')
  message = rest else fail Rejection.bad(:name)
  proof numerals.apart(name, ':', message)
  proof numerals.kept_by_trim(message)
  (parse_name(name), parse_message(message.trim()))
}

fn parse_topic(text: Str) -> Topic {
  match first_word(text) {
    ("all", "") => :all
    ("room", room) => :room(parse_room(room))
    ("kind", kind) => :kind(parse_kind(kind))
    ("thing", id) => :thing(parse_id(id))
    else => fail Rejection.bad(:topic)
  }
}

fn parse_id(text: Str) -> Id { Id.of(text) else fail Rejection.bad(:id) }

fn parse_name(text: Str) -> Name { Name.of(text) else fail Rejection.bad(:name) }

fn parse_message(text: Str) -> Message { Message.of(text) else fail Rejection.bad(:message) }

fn parse_kind(text: Str) -> Kind {
  claim if succeeds { noun_begins_with_letter(result) }

  phrase = words.parse_phrase(text) else fail Rejection.bad(:kind)
  things.new_kind(phrase) else fail Rejection.bad(:kind)
}

fn parse_room(text: Str) -> Phrase { words.parse_phrase(text) else fail Rejection.bad(:room) }

fn parse_features(texts: [Str]) -> Features {
  claim if fails { fails :bad(:features) }
  claim if succeeds and lower_case_keeps_numerals() { has_same_numerals(result, texts) }

  var features = List<Phrase>()
  for text in texts {
    features.push_unique(words.parse_phrase(text) else fail Rejection.bad(:features))
  }

  Features.of(features) else fail Rejection.bad(:features)
}

spec fn has_same_numerals(features: [Phrase], texts: [Str]) -> Bool {
  every feature in features {
    any text in texts { numerals_in_each(feature.words) == numerals_in(text) }
  }
    and every text in texts {
      any feature in features { numerals_in_each(feature.words) == numerals_in(text) }
    }
}
