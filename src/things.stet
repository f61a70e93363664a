// The things that appliances publish events about. Their phrases are compared part by part, so that
// "wi-fi" has the parts of "wi fi".
import ./numerals { numerals_in_each }
import ./words { Part, Phrase, has_digit_or_number, only_has_with_other_numbers }

const max_id_size = 64
const max_features = 6

// What appliances call a thing. It's never spoken.
pub type Id = Text where is_id(it)

// What sort of thing it is, such as "smoke alarm". The type only asks that its last word begins
// with a letter, and not that its noun does, since an older broker may have saved a "smoke alarm-2"
// and that has to load. A kind from a request comes through `new_kind`, which asks both.
pub type Kind = Phrase where words.starts_with_letter(it.words[it.words.size - 1])

// Returns none if the noun or the last word begins with a digit. A number belongs in a feature.
pub fn new_kind(take phrase: Phrase) -> Kind? {
  claim if result is some(kind) { noun_begins_with_letter(kind) }

  kind = try Kind.of(phrase)
  if words.starts_with_letter(noun(kind).text) { kind } else { none }
}

// A kind's noun is its last part, so that of "washer-dryer" is "dryer".
pub fn noun(kind: Kind) -> read Part { kind.parts[kind.parts.size - 1] }

pub spec fn noun_begins_with_letter(kind: Kind) -> Bool {
  kind.parts.last() is some(last) and words.starts_with_letter(last.text)
}

pub type Features = List<Phrase> where it.size <= max_features

pub data Thing { id: Id, kind: Kind, room: Phrase, features: Features }

// Returns whether the thing could be called by that kind, as a desk lamp could be called a lamp.
pub fn Thing.is_a(self, kind: Kind) -> Bool {
  claim result == @answers_to(kind)

  noun(kind) == noun(@kind) and @matches(kind)
}

// The claims use the spec functions in place of the code's helpers, so that one slip can't be in
// both. They only share only_has_with_other_numbers and has_digit_or_number, which have their own
// claims.
pub spec fn Thing.answers_to(self, kind: Kind) -> Bool {
  kind.parts.last() == @kind.parts.last() and @is_described_by(kind)
}

// Whether the thing has a different noun from the other, a phrase that isn't true of the other, or
// a room that rules the other out.
pub spec fn Thing.stands_out_from(self, other: Thing) -> Bool {
  @kind.parts.last() != other.kind.parts.last()
    or any phrase in @features + [@room, @kind] { not other.is_described_by(phrase) }
    or other.is_ruled_out_by(@room, @features + [@room, @kind])
}

pub spec fn Thing.is_described_by(self, phrase: Phrase) -> Bool {
  not only_has_with_other_numbers(self, phrase) and every part in phrase.parts {
    any own in @features + [@room, @kind] { own.parts.has(part) }
  }
}

// Whether a description with these phrases, which names that room, can't mean the thing, because
// its room has a longer name.
pub spec fn Thing.is_ruled_out_by(self, room: Phrase, said: [Phrase]) -> Bool {
  have_parts([@room], room)
    and not have_parts([room], @room)
    and not have_parts(said, @room)
    and not have_parts(@features + [@kind], room)
}

pub spec fn have_parts(phrases: [Phrase], wanted: Phrase) -> Bool {
  every part in wanted.parts {
    any phrase in phrases { phrase.parts.has(part) }
  }
}

// Whether the detail has no number, and its parts stand together in the kind.
pub spec fn Thing.goes_without_saying(self, detail: Phrase) -> Bool {
  not has_digit_or_number(detail) and stands_in(detail.parts, @kind.parts)
}

spec fn stands_in(wanted: [Part], whole: [Part]) -> Bool {
  any start in 0..=whole.size - wanted.size { whole[start..start + wanted.size] == wanted }
}

pub spec fn Thing.has_numeral(self, numeral: [u8]) -> Bool {
  any phrase in @features + [@room, @kind] { numerals_in_each(phrase.words).has(numeral) }
}

// Returns whether the kind says the detail already, as "garage door" says "garage". A number is
// never taken as said, since switch number 3 may also be a 3 way switch.
pub fn Thing.kind_says(self, detail: Phrase) -> Bool {
  claim result == @goes_without_saying(detail)
  claim if result {
    every part in detail.parts { @kind.parts.has(part) and not part.is_number }
  }

  contains(@kind.parts, detail.parts) and not has_digit_or_number(detail)
}

fn contains(whole: [Part], wanted: [Part]) -> Bool {
  claim result == stands_in(wanted, whole)

  any start in 0..=whole.size - wanted.size { whole[start..].starts_with(wanted) }
}

// Returns whether a listener would take the phrase to be true of the thing.
pub fn Thing.matches(self, phrase: Phrase) -> Bool {
  claim result == @is_described_by(phrase)
  claim if phrase == @kind or phrase == @room or @features.has(phrase) { result }

  phrase.parts.all(part => @has_part(part)) and not only_has_with_other_numbers(self, phrase)
}

// Returns whether the thing only has a room's parts because its own room has a longer name. A lamp
// in the guest bedroom has "bedroom" in that way, but a bedroom door there doesn't.
pub fn Thing.is_only_in_longer_room(self, room: Phrase) -> Bool {
  claim result
    == (have_parts([@room], room)
      and not have_parts([room], @room)
      and not have_parts(@features + [@kind], room))

  room.parts.all(part => @room.has(part))
    and @room.parts.any(part => not room.has(part))
    and not room.parts.all(part => {
      @kind.has(part) or @features.any(feature => feature.has(part))
    })
}

pub fn Thing.has_part(self, part: Part) -> Bool { @has_phrase_where(own => own.has(part)) }

pub inline fn Thing.has_phrase_where(self, is_wanted: fn(Phrase) -> Bool) -> Bool {
  is_wanted(@kind) or is_wanted(@room) or @features.any(feature => is_wanted(feature))
}

fn is_id(text: Str) -> Bool {
  1 <= text.size <= max_id_size and text.bytes.all(c => c is '!'..='~')
}
