// Tries the built broker over real sockets, at its largest sizes.
import net
import ./client { Client, timed }
import ./full_house { FullHouse, id_of, listener_count, thing_count }

const state_count = 8

// Six words of the largest size, which differ from other phrases' only at their ends.
fn long_phrase(name: Str) -> Text {
  List.filled_by(6, i => "{name}w{i}".pad_start(40, 'x')).join(" ")
}

const house = FullHouse { phrase: long_phrase }

// Each listener has as many topics as it may, and only the last of them covers anything.
fn new_listener(port: net.Port) -> Client {
  var device = Client(port)
  for i in 1..100 { device.request("FOLLOW thing {id_of(thing_count + i)}") }
  device.request("FOLLOW all")
  device
}

fn announce_hardest_event(edit appliance: Client, edit devices: [Client]) {
  message = "is at {"9".repeat(1_900)}"
  appliance.request("EVENT {id_of(0)} {message}")
  house.expect_heard_in_full(edit devices, message)
}

fn state_message(number: Int, name: Int) -> Text { "reads {number} {name} {"9".repeat(1_900)}" }

fn report(edit appliance: Client, number: Int, name: Int) {
  appliance.request("STATE {id_of(number)} {name.zero_pad(32)}: {state_message(number, name)}")
}

fn report_every_state(edit appliance: Client) {
  for number in 0..thing_count {
    for name in 0..state_count { report(edit appliance, number, name) }
  }
}

// Each listener hears the first report, and is spared the second.
fn report_to_everyone(edit appliance: Client, edit devices: [Client]) {
  for _ in 0..2 { report(edit appliance, 0, 0) }
  for edit device in devices {
    if not device.next_line().ends_with(" {state_message(0, 0)}.") { panic("not the report") }
    device.request("FOLLOW all")
  }
}

// The longest answer, with the descriptions that are hardest to find. An appliance is answered
// while the rest of it waits for the device.
fn ask_about_everything(edit appliance: Client, edit device: Client) {
  device.connection.send("STATUS all\n")
  numbers = List.filled_by(thing_count, number => number)
  for at, number in numbers.sorted_by(number => house.room_of(number)) {
    for name in 0..state_count {
      line = device.next_line()
      is_right = line.starts_with(if name == 0 { "SAY The " } else { "SAY It " })
        and line.ends_with(" {state_message(number, name)}.")
      if not is_right { panic("expected state {name} of {number}, but got {line}") }
    }

    if at == 0 {
      timed("a report during that answer", () => report(edit appliance, 0, 0))
    }
  }

  device.await_line("OK")
}

// A kind that covers nothing, though every thing has all but one of its words.
fn near_miss_kind(number: Int, word_count: Int) -> Text {
  (shared, noun) = (long_phrase("d5"), long_phrase("kind").last_bytes(40))
  "kind {shared.last_bytes(41 * (word_count - 2))} {"n{number}".pad_start(40, 'x')} {noun}"
}

// Returns how long an event holds up the broker, once each listener has asked for 99 such topics.
fn event_time(port: net.Port, topic: fn(Int) -> Text) -> Duration {
  var devices = List<Client>()
  while devices.size < listener_count {
    var device = Client(port)
    device.request("FOLLOW thing {id_of(0)}")
    for i in 1..100 {
      device.connection.send("FOLLOW {topic(100 * devices.size + i)}\n")
      if device.next_line() is not "OK" | "ERR full" { panic("the topic is malformed") }
    }

    devices.push(device)
  }

  var appliance = Client(port), times = List<Duration>()
  for _ in 0..2 {
    began = Clock.monotonic()
    appliance.request("EVENT {id_of(0)} is on")
    times.push(Clock.monotonic() - began)
  }

  for edit device in devices { device.leave() }

  times.min() else panic("there were two events")
}

// The times are compared with each other, so that a slow machine passes too.
fn compare_topics(port: net.Port) {
  plain = event_time(port, number => "room {long_phrase("r{number}")}")
  for word_count in 2..=6 {
    time = event_time(port, number => near_miss_kind(number, word_count))
    Console.print("an event takes {time} with kinds of {word_count} words, and {plain} with rooms")
    if time > plain * 30 { panic("kinds of {word_count} words make an event too slow") }
  }
}

// Many appliances send their events without waiting, and a listener that keeps up misses none.
fn announce_burst(port: net.Port) {
  (appliance_count, event_count) = (200, 100)
  var device = Client(port), appliances = List<Client>()
  for _ in 0..appliance_count { appliances.push(Client(port)) }
  device.request("THING meter meter, hall")
  device.request("FOLLOW thing meter")
  for number, edit appliance in appliances {
    events = List.filled_by(event_count, i => "EVENT meter counts {number} {i}\n")
    appliance.connection.send(events.join(""))
  }

  var heard = List.filled(appliance_count, 0)
  for _ in 0..appliance_count * event_count {
    line = device.next_line()
    [number, count] = line.trim_suffix(".").words().filter_map(word => word.to_int())
      else panic("not an event: {line}")
    if count != heard[number] { panic("out of order: {line}") }
    heard[number] += 1
  }

  device.request("REMOVE meter")
}

fn try_limits(port: net.Port) {
  var appliance = Client(port), devices = List<Client>()
  timed("a burst of events", () => announce_burst(port))
  timed("a full household", () => house.furnish(edit appliance))
  timed("every state", () => report_every_state(edit appliance))
  while devices.size < listener_count { devices.push(new_listener(port)) }
  timed("the hardest event", () => announce_hardest_event(edit appliance, edit devices))
  timed("the hardest report", () => report_to_everyone(edit appliance, edit devices))
  timed("the longest answer", () => ask_about_everything(edit appliance, edit devices[0]))
  for edit device in devices { device.leave() }
  compare_topics(port)
}

fn main() { client.with_broker(port => try_limits(port)) }
