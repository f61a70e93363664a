// The things that appliances publish events about.
import ./words { Phrase, Word }

const max_id_size = 64
const max_features = 6

// What appliances call a thing. It's never spoken.
pub type Id = Text where is_id(it)

// A kind ends with its noun, as "smoke alarm" does. A number belongs in a feature.
pub type Kind = Phrase where words.starts_with_letter(it[it.size - 1])

pub type Features = List<Phrase> where it.size <= max_features

pub data Thing { id: Id, kind: Kind, room: Phrase, features: Features }

fn is_id(text: Str) -> Bool {
  1 <= text.size <= max_id_size and text.bytes.all(c => c is '!'..='~')
}
