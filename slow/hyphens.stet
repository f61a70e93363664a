// Tries the built broker with a full household whose every word has three hyphens, which gives it
// four times as many words to compare. It can take over a minute, so README.md says how to run it.
import net
import /test/client { Client, timed }
import /test/full_house { FullHouse, id_of, listener_count }

// A word of 40 bytes, whose last part is the only one that the ending changes.
fn long_word(name: Str, ending: Str = "d") -> Text {
  "x" + ["a", "b", "c", ending].map(end => "{name}{end}".pad_start(9, 'x')).join("-")
}

fn long_words(name: Str, count: Size) -> Text {
  List.filled_by(count, i => long_word("{name}w{i}")).join(" ")
}

const house = FullHouse { phrase: long_words(_, 6) }

// Its kinds have all 60 words, and each only misses the things by one part.
fn new_listener(port: net.Port) -> Client {
  var device = Client(port)
  for i in 0..10 {
    near_miss = "{long_words("d5", 4)} {long_word("d5w4", "{i}")} {long_word("kindw5")}"
    device.request("FOLLOW kind {near_miss}")
  }

  device.request("FOLLOW all")
  device
}

fn try_limits(port: net.Port) {
  var appliance = Client(port), devices = List<Client>()
  timed("a full household", () => house.furnish(edit appliance))
  while devices.size < listener_count { devices.push(new_listener(port)) }
  timed("the hardest report", () => appliance.request("STATE {id_of(0)} power: is on"))
  house.expect_heard_in_full(edit devices, "is on")
}

fn main() { client.with_broker(port => try_limits(port)) }
