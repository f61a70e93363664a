// The things that appliances publish events about.
import ./numbers { numbers_in_each }
import ./words { Phrase, Word }

const max_id_size = 64
const max_features = 6

// What appliances call a thing. It's never spoken.
pub type Id = Text where is_id(it)

// A kind ends with its noun, as "smoke alarm" does. A number belongs in a feature.
pub type Kind = Phrase where words.starts_with_letter(it[it.size - 1])

pub type Features = List<Phrase> where it.size <= max_features

pub data Thing { id: Id, kind: Kind, room: Phrase, features: Features }

// Returns whether the thing could be called by that kind, as a desk lamp could be called a lamp.
pub fn Thing.is_a(self, kind: Kind) -> Bool {
  claim result == @answers_to(kind)

  noun(kind) == noun(@kind) and @has_words(kind)
}

// The claims use the next three in place of the code's helpers, so that one slip can't be in both.
pub spec fn Thing.answers_to(self, kind: Kind) -> Bool {
  kind.last() == @kind.last() and every word in kind { @is_described_by(word) }
}

// Whether the thing has a different noun from the other, or a word that the other lacks.
pub spec fn Thing.stands_out_from(self, other: Thing) -> Bool {
  @kind.last() != other.kind.last() or any phrase in @features + [@room, @kind] {
    any word in phrase { not other.is_described_by(word) }
  }
}

spec fn Thing.is_described_by(self, word: Word) -> Bool {
  any phrase in @features + [@room, @kind] { phrase.has(word) }
}

pub spec fn Thing.has_number(self, number: [u8]) -> Bool {
  any phrase in @features + [@room, @kind] { numbers_in_each(phrase).has(number) }
}

pub fn Thing.has_words(self, phrase: Phrase) -> Bool { phrase.all(word => @has_word(word)) }

fn Thing.has_word(self, word: Word) -> Bool {
  @kind.has(word) or @room.has(word) or @features.any(feature => feature.has(word))
}

fn noun(kind: Kind) -> Str { kind[kind.size - 1] }

fn is_id(text: Str) -> Bool {
  1 <= text.size <= max_id_size and text.bytes.all(c => c is '!'..='~')
}
