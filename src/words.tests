fn as_said(text: Str) -> Text? { (try parse_phrase(text)).words.join(" ") }

test "a phrase is said one way, whatever its case, spacing and accents' encoding" {
  expect as_said("  Living   ROOM ") == "living room"
  expect as_said("Jose\u{301}'s room") == "josé's room"
}

test "a phrase's numbers are kept as they're written" {
  expect as_said("1.50 litre") == "1.50 litre"
  expect as_said("number 007") == "number 007"
}

test "what can't be said as a few words isn't a phrase" {
  text = each("", " ", "living-", "lamp.", ".5", "1..5", "a\u{7}b", "a b c d e f g")
  expect parse_phrase(text) is none
}

expect parse_phrase("a".repeat(40)) is not none
expect parse_phrase("a".repeat(41)) is none

// The proofs about numbers suppose this. A character that became a digit or a mark, or vanished,
// would change the numbers around it.
test "putting any character in lower case leaves the numbers beside it alone" {
  set_time_limit(120s)
  number_bytes = ascii_set("0123456789.,'")
  for code in 0..=0x10ffff {
    c = Char.of(u32(code)) else continue
    key = unicode.name_key("1{c}2")
    if code < 128 {
      expect key == "1{c.lower_ascii()}2"
    } else {
      expect key.strip_prefix("1")?.strip_suffix("2") is some(between)
        and not between.is_empty()
        and between.find_in(number_bytes) is none
    }
  }
}

test "every visible letter can be in a word, unless it's written with a separate mark" {
  set_time_limit(120s)
  for code in 0..=0x10ffff {
    c = Char.of(u32(code)) else continue
    if not unicode.is_letter(c) or unicode.is_default_ignorable(c) { continue }
    composed = unicode.nfc("{c}")
    is_accepted = composed.chars.all(each => unicode.is_letter(each))
    expect (parse_phrase("{c}") is not none) == is_accepted
    expect as_said(unicode.nfd(composed)) == as_said("{c}")
  }
}

test "a word that needs a separate mark is refused" {
  expect parse_phrase(each("रसोई", "ห้องนอน", "i\u{307}pek")) is none
}

test "no other dash is taken for a hyphen, and nothing else becomes one" {
  set_time_limit(120s)
  for code in 0..=0x10ffff {
    c = Char.of(u32(code)) else continue
    expect unicode.name_key("a{c}b").has('-') == (c == '-')
  }

  for dash in "‐‑‒–—―−﹘﹣－֊\u{ad}".chars { expect parse_phrase("wi{dash}fi") is none }
}
