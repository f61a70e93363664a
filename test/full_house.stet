// A full household, for the scripts that try the limits. Thing 0 can only be told from the others
// by all of its details.
import ./client { Client }

pub const thing_count = 1_000
pub const listener_count = 100
const detail_count = 7  // six features and a room

// `phrase` turns a short name into a kind, a room or a feature that no other name has.
pub data FullHouse { phrase: fn(Str) -> Text }

pub fn id_of(number: Int) -> Text { number.zero_pad(64) }

fn FullHouse.kind(self) -> Text { @phrase("kind") }

// Every thing is the same as thing 0 but for one detail. That's the room, except in the last few,
// so that each shorter description of thing 0 is ruled out as late as it can be.
fn FullHouse.details_of(self, number: Int) -> List<Text> {
  var details = List.filled_by(detail_count, i => @phrase("d{i}"))
  if number > 0 {
    details[min(thing_count - 1 - number, detail_count - 1)] = @phrase("t{number}")
  }

  details
}

pub fn FullHouse.room_of(self, number: Int) -> Text { @details_of(number)[detail_count - 1] }

pub fn FullHouse.furnish(self, edit appliance: Client) {
  for number in 0..thing_count {
    features = @details_of(number)[..detail_count - 1].join(",")
    appliance.request("THING {id_of(number)} {@kind()},{@room_of(number)},{features}")
  }
}

// Checks that each device hears that message about thing 0, and hears the same again from FULL.
pub fn FullHouse.expect_heard_in_full(self, edit devices: [Client], message: Str) {
  sentence = "SAY The {@details_of(0).join(" ")} {@kind()} {message}."
  for edit device in devices {
    device.await_line(sentence)
    device.connection.send("FULL\n")
    device.await_line(sentence)
    device.await_line("OK")
  }
}
