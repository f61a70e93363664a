// The words that things are described with. They're compared as a listener would hear them, so
// case doesn't count, and "living-room" is the same as "living room".
part numbers

import fnv
import unicode
import ./numerals { numerals_in, numerals_in_each }
import ./things { Thing }

const max_word_size = 40
const max_word_hyphens = 3
const max_phrase_words = 6

pub type Word = Text where is_word(it)

type Words = List<Word> where 1 <= it.size <= max_phrase_words

// What a listener hears as one word. "Wi-fi" has two parts, and "router" has one. An event may
// look for millions of these, so what it needs of each is worked out in advance.
pub type Part {
  hash: u8,
  unit: Char?,
  pub readonly text: Text,
  pub readonly is_number: Bool,
  pub readonly is_number_name: Bool,
}
  claim @hash == u8.wrap(fnv.hash_32(@text)) and @is_number == is_number(@text)
  claim @is_number_name == is_number_name(@text) and @unit == unit_of(@text)

fn Part.new(text: Str) -> Part {
  Part {
    hash: u8.wrap(fnv.hash_32(text)),
    unit: unit_of(text),
    text,
    is_number: is_number(text),
    is_number_name: is_number_name(text),
  }
}

pub Part is Equal

pub type Parts = List<Part> where not it.is_empty()

// A kind, a room or a feature, such as "living room". It's said whole or not at all. Its words are
// what's said, counted and saved, and their parts are what's compared. `has_hash` saves looking
// through them for most parts that aren't there, and `spelling` is its text without the
// gaps, which soundalikes.stet compares.
//
// Only the words are saved. But any edit to this type or to Part, even to a field's name, needs
// `stet accept` with `:same`, and an earlier broker then won't start on the data.
pub type Phrase {
  pub readonly words: Words,
  pub readonly parts: Frozen<Parts>,
  pub readonly spelling: List<u8>,
  has_hash: Frozen<[Bool; 256]>,
}
  claim @parts.map(part => part.text) == @words.flat_map(word => word.parts('-'))
  claim @spelling == without_gaps(@words.join(" "))
  claim every part in @parts { @has_hash[part.hash] }

fn Phrase.new(take words: Words) -> Phrase {
  claim result.words == old words

  parts: Parts = parts_of(words)
  var has_hash = [false; 256]
  for part in parts { has_hash[part.hash] = true }

  spelling = words.join(" ").bytes.filter(c => c is not ' ' | '-' | ',')
  Phrase { words, parts: Frozen.of(parts), spelling, has_hash: Frozen.of(has_hash) }
}

pub spec fn without_gaps(text: [u8]) -> [u8] { text.filter(c => c is not ' ' | '-' | ',') }

fn parts_of(words: [Word]) -> List<Part> {
  claim result.map(part => part.text) == words.flat_map(word => word.parts('-'))

  var parts = List<Part>()
  for at, word in words {
    invariant parts.map(part => part.text) == words[..at].flat_map(done => done.parts('-'))

    added = word.split('-').list().map(text => Part(text))
    parts += added
  }

  parts
}

pub Phrase is StandIn {
  As = List<Word>
  is_lossless = true
  fn stand_in(self) -> List<Word> { @words }
  fn from_stand_in(take words: List<Word>) -> Phrase? { Phrase(try Words.of(words)) }
}

pub fn Phrase.has(self, part: Part) -> Bool {
  claim result == @parts.has(part)

  @has_hash[part.hash] and @parts.any(own => own.hash == part.hash and own == part)
}

pub fn Phrase.sound(self) -> Text { sound_of(@words.join(" ")) }

// Returns the text as it's heard, in which a hyphen is a space.
pub fn sound_of(text: Str) -> Text { text.replace("-", " ") }

// An apostrophe, a point or a hyphen may be inside a word, as in "ann's", "1.5" and "wi-fi".
fn is_word(text: Str) -> Bool {
  text.size <= max_word_size
    and text.count("-") <= max_word_hyphens
    and text.split_in(inner_marks).all(part => not part.is_empty() and part.chars.all(is_spoken))
}

const inner_marks = ascii_set("'.-")

fn is_spoken(c: Char) -> Bool { unicode.is_letter(c) or c.is_digit() }

// The claims about a phrase's numerals suppose this of the library. words.tests tries it on every
// character.
pub spec fn lower_case_keeps_numerals() -> Bool {
  every text: Text {
    if unicode.name_key(text) returns key { numerals_in(key) == numerals_in(text) }
  }
}

pub fn parse_phrase(text: Str) -> Phrase? {
  claim if lower_case_keeps_numerals() and result is some(phrase) {
    numerals_in_each(phrase.words) == numerals_in(text)
  }

  // A few letters are blanks. Word has to allow them, or a household saved with one wouldn't load.
  if text.chars.any(c => unicode.is_default_ignorable(c)) { return none }
  key = try straighten_apostrophes(unicode.name_key(with_plain_i(text)))
  var words = List<Word>()
  for word in key.words() {
    invariant words + _rest.remaining() == key.word_list()

    words.push(try Word.of(word))
  }

  proof numerals.kept_by_words(key)
  Phrase(try Words.of(words))
}

// The library's lower case of İ, in either of its encodings, is an i with a dot that isn't a
// letter.
fn with_plain_i(text: Str) -> Text {
  claim numerals_in(result) == numerals_in(text)

  proof numerals.kept_by_replace(text, "İ", "i")

  // The second replacement keeps them as the first does.
  proof numerals.kept_by_replace(text.replace("İ", "i"), "I\u{307}", "i")
  text.replace("İ", "i").replace("I\u{307}", "i")
}

// Phones type ’ for an apostrophe. Returns none if there's one that isn't between two letters.
fn straighten_apostrophes(text: Str) -> Text? {
  decreases text.size
  claim if result is some(straight) {
    numerals_in(straight) == numerals_in(text)
      and numerals.starts_with_digit(straight) == numerals.starts_with_digit(text)
  }

  (before, rest) = text.cut_text("’")
  after = rest else return text
  if not (ends_with_letter(before) and starts_with_letter(after)) { return none }

  // allow(deep-input): a request's line can hold only some 500 of these.
  ending = try straighten_apostrophes(after)
  proof numerals.apart(before, '\'', ending)
  proof numerals.apart_at(before, "’", after)
  "{before}'{ending}"
}

fn ends_with_letter(text: Str) -> Bool {
  text.chars.last() is some(last) and unicode.is_letter(last)
}

pub fn starts_with_letter(text: Str) -> Bool {
  text.bytes.decode_char(0) is some((first, _)) and unicode.is_letter(first)
}

pub fn starts_with_visible_letter(text: Str) -> Bool {
  text.bytes.decode_char(0) is some((first, _))
    and unicode.is_letter(first)
    and not unicode.is_default_ignorable(first)
}
