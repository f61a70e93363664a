fn respelled(text: Str) -> Text? { (try parse_phrase(text)).join(" ") }

test "a phrase has one spelling, whatever its case, spacing and accents' encoding" {
  expect respelled("  Living   ROOM ") == "living room"
  expect respelled("Jose\u{301}'s room") == "josé's room"
}

test "a phrase's numbers are kept as they're written" {
  expect respelled("1.50 litre") == "1.50 litre"
  expect respelled("number 007") == "number 007"
}

test "what can't be said as a few words isn't a phrase" {
  text = each("", " ", "living-room", "lamp.", ".5", "1..5", "a\u{7}b", "a b c d e f g")
  expect parse_phrase(text) is none
}

expect parse_phrase("a".repeat(40)) is not none
expect parse_phrase("a".repeat(41)) is none
