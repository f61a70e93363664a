import ./protocol
import ./things { Thing }
import ./words { Phrase }

// Makes a thing from what would follow THING in a request.
pub fn thing(text: Str) -> Frozen<Thing> {
  request = protocol.parse("THING {text}") catch _ { panic("the test's thing is malformed") }
  :thing(parsed) = request else panic("THING is always parsed as a thing")
  Frozen.of(parsed)
}

pub fn phrase(text: Str) -> Phrase {
  words.parse_phrase(text) else panic("the test's phrase is malformed")
}
