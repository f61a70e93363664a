import ./protocol
import ./things { Thing }
import ./topics { Topics }

// Makes a thing from what would follow THING in a request.
pub fn thing(text: Str) -> Frozen<Thing> {
  request = protocol.parse("THING {text}") catch _ { panic("the test's thing is malformed") }
  :thing(parsed) = request else panic("THING is always parsed as a thing")
  Frozen.of(parsed)
}

pub fn everything() -> Topics {
  var all = Topics()
  all.add(:all) catch _ { panic("there's room for one topic") }
  all
}
