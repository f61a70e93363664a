// Tries the built broker with a full household whose every word has three hyphens, which gives it
// four times as many words to compare. It can take over a minute, so README.md says how to run it.
import net
import /test/client { Client, timed }

const thing_count = 1_000
const listener_count = 100
const detail_count = 7  // six features and a room

// A word of 40 bytes, whose last part is the only one that the ending changes.
fn long_word(name: Str, ending: Str = "d") -> Text {
  "x" + ["a", "b", "c", ending].map(end => "{name}{end}".pad_start(9, 'x')).join("-")
}

fn long_words(name: Str, count: Size = 6) -> Text {
  List.filled_by(count, i => long_word("{name}w{i}")).join(" ")
}

// As in run.stet, thing 0 can only be told from the others by all of its details.
fn details_of(number: Int) -> List<Text> {
  var details = List.filled_by(detail_count, i => long_words("d{i}"))
  if number > 0 {
    details[min(thing_count - 1 - number, detail_count - 1)] = long_words("t{number}")
  }

  details
}

fn furnish(edit appliance: Client) {
  for number in 0..thing_count {
    details = details_of(number)
    features = details[..detail_count - 1].join(",")
    appliance.request("THING {number} {long_words("k")},{details[detail_count - 1]},{features}")
  }
}

// Its kinds have all 60 words, and each only misses the things by one part.
fn new_listener(port: net.Port) -> Client {
  var device = Client(port)
  for i in 0..10 {
    near_miss = "{long_words("d5", 4)} {long_word("d5w4", "{i}")} {long_word("kw5")}"
    device.request("FOLLOW kind {near_miss}")
  }

  device.request("FOLLOW all")
  device
}

fn try_limits(port: net.Port) {
  var appliance = Client(port), devices = List<Client>()
  timed("a full household", () => furnish(edit appliance))
  while devices.size < listener_count { devices.push(new_listener(port)) }
  timed("the hardest report", () => appliance.request("STATE 0 power: is on"))
  sentence = "SAY The {details_of(0).join(" ")} {long_words("k")} is on."
  for edit device in devices {
    device.await_line(sentence)
    device.connection.send("FULL\n")
    device.await_line(sentence)
    device.await_line("OK")
  }
}

fn main() { client.with_broker(port => try_limits(port)) }
