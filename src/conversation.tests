import ./helpers { thing }
import ./topics { Topics }
import ./updates { Event }

fn after(elapsed: Duration) -> MonotonicTime { Clock.monotonic() + elapsed }

fn everything() -> Topics {
  var all = Topics()
  all.add(:all) catch _ { panic("there's room for one topic") }
  all
}

// An update about a thing that's alone in its house.
fn update(described: Str, message: Message) -> Update {
  subject = thing(described)
  updates.for_listener(everything(), Frozen.of(Event { subject, message }), [subject])
    else panic("everything is followed")
}

const oven = "a oven, kitchen"

test "'it' is used for less than 30 seconds after the subject's last sentence" {
  var conversation = Conversation()
  expect conversation.tell(update(oven, "is on"), after(0s)) == "The oven is on."
  expect conversation.tell(update(oven, "is warm"), after(29_999ms)) == "It is warm."
  expect conversation.tell(update(oven, "is hot"), after(59s)) == "It is hot."
  expect conversation.tell(update(oven, "is off"), after(89s)) == "The oven is off."
}

test "a sentence about another thing ends the pronoun, even if that thing had the same id" {
  var conversation = Conversation()
  _ = conversation.tell(update(oven, "is on"), after(0s))
  other = each("b oven, kitchen", "a oven, shed", "a fan, kitchen")
  expect conversation.tell(update(other, "is on"), after(1s)).starts_with("The ")
  expect conversation.tell(update(oven, "is off"), after(2s)) == "The oven is off."
}

test "a message that goes on to another sentence ends the pronoun, but a decimal point doesn't" {
  for (message, next) in [
    ("is open. The cat is in", "The oven is off."),
    ("is on fire! Get out!", "The oven is off."),
    ("is at 180.5 degrees.", "It is off."),
  ] {
    var conversation = Conversation()
    _ = conversation.tell(update(oven, message), after(0s))
    expect conversation.tell(update(oven, "is off"), after(1s)) == next
  }
}

test "numbers are passed on as they were written" {
  var conversation = Conversation()
  message = "is at -018.50 °C, 1,200 W, 07:05 and 99999999999999999999"
  expect conversation.tell(update(oven, message), after(0s)) == "The oven {message}."
  expect conversation.tell(update(oven, message), after(1s)) == "It {message}."
}
