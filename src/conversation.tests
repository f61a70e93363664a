import unicode
import ./helpers { thing }
import ./topics { Topics }
import ./updates

fn after(elapsed: Duration) -> MonotonicTime { Clock.monotonic() + elapsed }

// An update about a thing that's alone in its house.
fn update(described: Str, message: Message) -> Update {
  subject = thing(described)
  updates.Publication(subject, message, [subject]).for_listener(Topics.everything())
    else panic("everything is followed")
}

const oven = "a oven, kitchen"

test "'it' is used for less than 30 seconds after the subject's last sentence" {
  var conversation = Conversation()
  expect conversation.tell(update(oven, "is on"), after(0s)) == "The oven is on."
  expect conversation.tell(update(oven, "is warm"), after(29_999ms)) == "It is warm."
  expect conversation.tell(update(oven, "is hot"), after(59s)) == "It is hot."
  expect conversation.tell(update(oven, "is off"), after(89s)) == "The oven is off."
}

test "a sentence about another thing ends the pronoun, even if that thing had the same id" {
  var conversation = Conversation()
  _ = conversation.tell(update(oven, "is on"), after(0s))
  other = each("b oven, kitchen", "a oven, shed", "a fan, kitchen")
  expect conversation.tell(update(other, "is on"), after(1s)).starts_with("The ")
  expect conversation.tell(update(oven, "is off"), after(2s)) == "The oven is off."
}

test "a message that goes on to another sentence ends the pronoun, but a decimal point doesn't" {
  for (message, next) in [
    ("is open. The cat is in", "The oven is off."),
    ("is on fire! Get out!", "The oven is off."),
    ("says \"Done.\" The cat is in", "The oven is off."),
    ("is open!2 cats are in", "The oven is off."),
    ("is open.2 cats are in", "The oven is off."),
    ("is at 180?2 cats are in", "The oven is off."),
    ("is open… The cat is in", "The oven is off."),
    ("is open。The cat is in", "The oven is off."),
    ("is open‼ The cat is in", "The oven is off."),
    ("is at 180.5 degrees.", "It is off."),
    ("is between -.5 and .5 bar", "It is off."),
    ("is warming…", "It is off."),
  ] {
    var conversation = Conversation()
    _ = conversation.tell(update(oven, message), after(0s))
    expect conversation.tell(update(oven, "is off"), after(1s)) == next
  }
}

test "whatever Unicode says can end a sentence ends the pronoun" {
  stops = unicode.property_ranges("Sentence_Terminal") else panic("Unicode has that property")
  for range in stops.chunks(2) {
    for code in range[0]..=range[1] {
      stop = Char.of(u32(code)) else panic("a stop is a character")
      var conversation = Conversation()
      _ = conversation.tell(update(oven, "is open{stop} The cat is in"), after(0s))
      expect conversation.tell(update(oven, "is off{stop}"), after(1s)).starts_with("The oven ")
      expect conversation.tell(update(oven, "is at 20 °C, or so"), after(2s)).starts_with("It ")
      expect conversation.tell(update(oven, "is cold"), after(3s)) == "It is cold."
    }
  }
}

test "numbers are passed on as they were written" {
  var conversation = Conversation()
  message = "is at -018.50 °C, 1,200 W, 07:05 and 99999999999999999999"
  expect conversation.tell(update(oven, message), after(0s)) == "The oven {message}."
  expect conversation.tell(update(oven, message), after(1s)) == "It {message}."
}

const lamp = "a lamp, hall, tall, 60 watt"

test "the full update has every detail, and counts as a mention" {
  var conversation = Conversation()
  expect conversation.repeat_in_full([thing(lamp)], after(0s)) == "There has been no update yet."
  _ = conversation.tell(update(lamp, "is on"), after(0s))
  expect conversation.tell(update(lamp, "is at 40%"), after(1s)) == "It is at 40%."
  for at in [2s, 1h] {
    expect conversation.repeat_in_full([thing(lamp)], after(at))
      == "The tall 60 watt hall lamp is at 40%."
  }

  expect conversation.tell(update(lamp, "is off"), after(1h + 1s)) == "It is off."
}

test "an update isn't repeated once its description has stopped singling out its subject" {
  cases: List<List<Text>> = [
    [],
    ["a lamp, study, tall, 60 watt"],
    ["a lamp, upstairs hall, tall, 60 watt"],
    ["b lamp, hall, tall, 60 watt"],
    ["{lamp}, red", "b lamp, hall, tall, 60 watt, blue"],
  ]
  for followed in cases {
    var conversation = Conversation()
    _ = conversation.tell(update(lamp, "is on"), after(0s))
    expect conversation.repeat_in_full(followed.map(text => thing(text)), after(1s))
      == "The last update is out of date."
    expect conversation.tell(update(lamp, "is off"), after(2s)) == "The lamp is off."
  }
}

test "an update is still repeated after its subject gains a feature" {
  var conversation = Conversation()
  _ = conversation.tell(update(lamp, "is on"), after(0s))
  expect conversation.repeat_in_full([thing("{lamp}, red")], after(1s))
    == "The tall 60 watt hall lamp is on."
}
