// The rule about other numbers: a phrase doesn't fit a thing that has it with other numbers, unless
// the thing also has it exactly. So "bedroom 2" isn't true of a 2 kw heater in bedroom 3, though
// that has both words.
//
// A number here is a part that begins with a digit, such as "12v", or a run of number names, such
// as "twenty-four". The claims that shortening changes no number use numerals.stet instead.
part of words

// Returns whether the rule keeps the phrase from fitting the thing.
pub fn only_has_with_other_numbers(thing: Thing, phrase: Phrase) -> Bool {
  claim never panics
  claim if result {
    any part in phrase.parts { part.is_number }
  }

  claim if result {
    every own in thing.features + [thing.room, thing.kind] {
      not has_exactly(own.parts, phrase.parts)
    }
  }

  phrase.parts.any(part => part.is_number)
    and thing.has_phrase_where(own => has_but_for_numbers(own.parts, phrase.parts))
    and not thing.has_phrase_where(own => has_exactly(own.parts, phrase.parts))
}

// Returns whether the parts stand together and in order, with each of their numbers whole.
fn has_exactly(whole: [Part], wanted: [Part]) -> Bool {
  claim if whole == wanted { result }

  any start in 0..=whole.size - wanted.size {
    whole[start..].starts_with(wanted)
      and not continues_number(whole, start)
      and not continues_number(whole, start + wanted.size)
  }
}

// Number for number, "zone twenty-one" is like "zone 1". Part for part, it's like "zone 1-2" too,
// and an older broker may have saved two things that only differ in that way.
fn has_but_for_numbers(whole: [Part], wanted: [Part]) -> Bool {
  any start in 0..whole.size {
    begins_like_number_for_number(whole[start..], wanted)
      or begins_like_part_for_part(whole[start..], wanted)
  }
}

fn begins_like_number_for_number(whole: [Part], wanted: [Part]) -> Bool {
  var next = 0
  for at, part in wanted {
    if continues_number(wanted, at) { continue }
    if next >= whole.size or not are_alike(part, whole[next]) { return false }
    next += 1
    while continues_number(whole, next) { next += 1 }
  }

  true
}

fn begins_like_part_for_part(whole: [Part], wanted: [Part]) -> Bool {
  wanted.size <= whole.size and every at, part in wanted { are_alike(part, whole[at]) }
}

// Number names that stand next to each other are one number. Numbers in digits stay separate.
fn continues_number(parts: [Part], at: Int) -> Bool {
  0 < at < parts.size and parts[at].is_number_name and parts[at - 1].is_number_name
}

// Returns whether they're the same, or are two numbers that could take each other's place. "3d" and
// "4k" couldn't, but "1st" and "2nd" could.
fn are_alike(a: Part, b: Part) -> Bool {
  if not (a.is_number and b.is_number) { return a == b }
  a.unit is none
    or b.unit is none
    or a.unit == b.unit
    or (is_ordinal(a.text) and is_ordinal(b.text))
}

fn is_ordinal(text: Str) -> Bool { ["st", "nd", "rd", "th"].any(end => text.ends_with(end)) }

// Returns whether the phrase has a number name, or a digit anywhere, as "mp3" does.
pub fn has_digit_or_number(phrase: Phrase) -> Bool {
  claim if not result {
    every part in phrase.parts { not part.is_number }
  }

  phrase.parts.any(part => part.text.bytes.any(c => c.is_digit()) or is_number_name(part.text))
}

// A Part keeps the answers of the next three functions, since an event may need them many times.
fn is_number(word: Str) -> Bool { word.get(0) is some('0'..='9') or is_number_name(word) }

// Returns the letter that ends a number such as "12v". Of "2kw", that's just the "w".
fn unit_of(word: Str) -> Char? {
  if word.get(0) is some('0'..='9') and ends_with_letter(word) { word.chars.last() } else { none }
}

// Returns whether the word can be part of a number that's spelled out in English.
pub fn is_number_name(word: Str) -> Bool { number_names.has(word) }

const number_names = Set.of(
  """
    zero nought one two three four five six seven eight nine ten eleven twelve thirteen fourteen
    fifteen sixteen seventeen eighteen nineteen twenty thirty forty fifty sixty seventy eighty ninety
    first second third fourth fifth sixth seventh eighth ninth tenth eleventh twelfth thirteenth
    fourteenth fifteenth sixteenth seventeenth eighteenth nineteenth twentieth thirtieth fortieth
    fiftieth sixtieth seventieth eightieth ninetieth hundred thousand million billion hundredth
    thousandth dozen half quarter point minus
    """.words()
    .map(name => Text(name))
)
