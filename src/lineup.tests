import ./helpers { thing }

// Describes the first of the things.
fn describe(described: [Str]) -> Text? {
  among = List.filled_by(described.size, i => thing("{i} {described[i]}"))
  Lineup(among[0], among).shortest(Topics.everything())?.text()
}

test "only as much is said as the other things make necessary" {
  lamp = "lamp, hall, tall, red"
  expect describe([lamp]) == "lamp"
  expect describe([lamp, "fan, hall, tall, red"]) == "lamp"
  expect describe([lamp, "lamp, hall, tall, blue"]) == "red lamp"
  expect describe([lamp, "lamp, hall, tall, blue", "lamp, study, tall, red"]) == "red hall lamp"
  expect describe([lamp, "lamp, hall, tall, red, old"]) is none
}

test "length is counted in words, and a tie goes to the room and then the first feature" {
  expect describe(["lamp, living room, red", "lamp, hall, blue"]) == "red lamp"
  expect describe(["lamp, study, red", "lamp, hall, blue"]) == "study lamp"
  expect describe(["lamp, hall, tall, red", "lamp, hall, short, blue"]) == "tall lamp"
}

test "the detail that rules out the most things isn't always part of the shortest description" {
  expect describe([
    "lamp, hall, old, tall, red",
    "lamp, hall, red, one",
    "lamp, hall, red, two",
    "lamp, hall, red, old",
    "lamp, hall, tall, one",
    "lamp, hall, tall, two",
    "lamp, hall, tall, old",
  ]) == "tall red lamp"
}

test "a feature isn't chosen if it would spell out another thing's room" {
  expect describe([
    "lamp, bedroom, guest, very tall",
    "lamp, bedroom, short",
    "lamp, guest bedroom, red",
  ]) == "very tall lamp"
}

test "a description isn't shortened to what another thing has with a hyphen, or without one" {
  expect describe(["lamp, living room, dark red", "lamp, hall, dark-red"]) == "living room lamp"
  expect describe(["lamp, living room, dark-red", "lamp, hall, dark red"]) == "living room lamp"
  expect describe(["dryer, hall", "washer-dryer, kitchen"]) == "hall dryer"
  expect describe(["washer-dryer, kitchen", "dryer, hall"]) == "washer-dryer"
}

test "a number is said with its whole phrase" {
  expect describe(["lamp, bedroom 12", "lamp, bedroom 1"]) == "bedroom 12 lamp"
}

test "leaving out a feature doesn't turn twenty and two into twenty two" {
  expect describe([
    "toaster, hall, number twenty, white, two slice",
    "toaster, hall, number twenty, white, four slice",
    "toaster, hall, number ten, white, two slice",
  ]) == "number twenty, two slice toaster"
}
