// The numbers that a text has in digits, for the claims that shortening never changes one. None of
// this is built into the program.

// A numeral is a run of digits, with any points, commas or apostrophes between two of them. So the
// numerals in "bedroom 2, 1,200 watt" are "2" and "1,200".
pub spec fn numerals_in(text: [u8]) -> [[u8]] {
  decreases text.size

  if text.is_empty() { return [] }
  size = numeral_size(text)
  if size == 0 { numerals_in(text[1..]) } else { [text[..size]] + numerals_in(text[size..]) }
}

// The size of the numeral that the text begins with, or 0.
spec fn numeral_size(text: [u8]) -> Int {
  claim 0 <= result <= text.size

  if not starts_with_digit(text) { return 0 }
  step = if text.size > 2 and is_mark(text[1]) and text[2].is_digit() { 2 } else { 1 }
  step + numeral_size(text[step..])
}

spec fn is_mark(byte: u8) -> Bool { byte is '.' | ',' | '\'' }

pub spec fn starts_with_digit(text: [u8]) -> Bool { text.size > 0 and text[0].is_digit() }

pub spec fn ends_with_digit(text: [u8]) -> Bool { text.size > 0 and text[text.size - 1].is_digit() }

// The numerals in each of the texts, one after another.
pub spec fn numerals_in_each(texts: [[u8]]) -> [[u8]] { texts.flat_map(text => numerals_in(text)) }

// Whether there's a comma between two digits, as in "1,200".
pub spec fn has_grouped_digits(text: [u8]) -> Bool {
  any at in 1..text.size - 1 {
    text[at] == ',' and text[at - 1].is_digit() and text[at + 1].is_digit()
  }
}

// Whether a byte between these two texts is part of no numeral.
spec fn separates(left: [u8], byte: u8, right: [u8]) -> Bool {
  not byte.is_digit() and not (is_mark(byte) and ends_with_digit(left) and starts_with_digit(right))
}

// Cutting or joining at such a byte changes no numeral.
pub proof fn apart(left: [u8], byte: u8, right: [u8]) {
  require separates(left, byte, right)
  decreases left.size
  claim numerals_in(left + [byte] + right) == numerals_in(left) + numerals_in(right)

  numeral_ends_at(left, byte, right)
  if not left.is_empty() { apart(left[max(numeral_size(left), 1)..], byte, right) }
}

// Whether the text has some bytes, and none that a numeral could have.
spec fn is_wordy(text: [u8]) -> Bool {
  text.size > 0 and every byte in text { not byte.is_digit() and not is_mark(byte) }
}

pub proof fn apart_at(left: [u8], middle: [u8], right: [u8]) {
  require is_wordy(middle)
  claim numerals_in(left + middle + right) == numerals_in(left) + numerals_in(right)

  rest = middle[1..] + right
  apart(left, middle[0], rest)
  no_digits_before(rest, middle.size - 1)
}

proof fn numeral_ends_at(left: [u8], byte: u8, right: [u8]) {
  require separates(left, byte, right)
  decreases left.size
  claim numeral_size(left + [byte] + right) == numeral_size(left)

  if left.size >= 1 { numeral_ends_at(left[1..], byte, right) }
  if left.size >= 2 { numeral_ends_at(left[2..], byte, right) }
}

// Each of the lemmas below shows that one step of parsing or wording keeps a text's numerals.
pub proof fn kept_by_join(words: [[u8]]) {
  decreases words.size
  claim numerals_in(words.join(" ")) == numerals_in_each(words)

  if words.size > 1 {
    (before, last) = (words[..words.size - 1], words[words.size - 1])
    kept_by_join(before)
    apart(before.join(" "), ' ', last)
  }
}

pub proof fn kept_by_words(text: [u8]) {
  decreases text.size
  claim numerals_in_each(text.word_list()) == numerals_in(text)

  start = text.word_start(0)
  no_digits_before(text, start)
  if start < text.size {
    end = text.word_end(start + 1)
    kept_by_words(text[end..])
    prove text.word_list() == [text[start..end]] + text[end..].word_list()
    if end < text.size {
      apart(text[start..end], text[end], text[end + 1..])
      prove text[start..] == text[start..end] + [text[end]] + text[end + 1..]
    }
  }
}

pub proof fn kept_by_replace(text: [u8], part: [u8], by: [u8]) {
  require is_wordy(part) and is_wordy(by)
  decreases text.size
  claim numerals_in(text.replace(part, by)) == numerals_in(text)

  if text.find_bytes(part) is some(at) {
    (left, right) = (text[..at], text[at + part.size..])
    kept_by_replace(right, part, by)
    apart_at(left, part, right)
    apart_at(left, by, right.replace(part, by))
  }
}

pub proof fn kept_by_trim(text: [u8]) {
  claim numerals_in(text.trim()) == numerals_in(text)

  start = spaces_from(text, 0)
  end = spaces_back(text, start, text.size)
  if end < text.size {
    apart(text[start..end], text[end], text[end + 1..])
    no_digits_before(text[end + 1..], text.size - end - 1)
  }
}

proof fn no_digits_before(text: [u8], start: Int) {
  require 0 <= start <= text.size, every at in 0..start { not text[at].is_digit() }
  decreases start
  claim numerals_in(text[start..]) == numerals_in(text)

  if start > 0 { no_digits_before(text, start - 1) }
}

pub proof fn kept_by_split(text: [u8]) {
  require not has_grouped_digits(text)
  decreases text.size
  claim numerals_in_each(text.parts(',')) == numerals_in(text)

  end = text.find_or_end(',')
  if end < text.size {
    (left, right) = (text[..end], text[end + 1..])
    apart(left, ',', right)
    kept_by_split(right)
  }
}
