// Plays random days against the real main, and judges each sentence as a listener would. The model
// is written from the spec's words, and calls nothing of the broker's.
import sim
import server/scenarios { wait, write_bytes }
import ./main

with scenarios

const kinds = ["lamp", "lamp", "fan"]
const rooms = ["hall", "study"]
const features = ["red", "tall", "old"]

// Each of its details is one word.
data Known { kind: Text, room: Text, details: List<Text> }

data Device { name: Text, rooms: Set<Text> = Set(), just_heard_of: (Int, Known)? = none }

fn exchange(connection: Str, text: Str) -> Text {
  write_bytes(connection, text, 100ms).bytes().utf8_lossy().trim_end()
}

fn random_thing() -> Known {
  room = rooms[Sim.below(rooms.size)]
  chosen = features.filter(_ => Sim.below(2) == 0).map(feature => copy feature)
  Known { kind: kinds[Sim.below(kinds.size)], room, details: chosen + [room] }
}

fn ids_fitting(house: Map<Int, Known>, device: Device, kind: Str, details: [Text]) -> List<Int> {
  house.filter_map((id, thing) => {
    fits = thing.kind == kind and details.all(detail => thing.details.has(detail))
    if fits and device.rooms.has(thing.room) { id } else { none }
  })
}

fn expect_shortest_description(house: Map<Int, Known>, device: Device, id: Int, said: Str) {
  words = said.words().map(word => copy word)
  (kind, details) = (words[words.size - 1], words[..words.size - 1])
  expect ids_fitting(house, device, kind, details) == [id]

  own = house[id].details
  for mask in 0..1 << own.size {
    var fewer = List<Text>()
    for at, detail in own {
      if (mask >> at) % 2 == 1 { fewer.push(detail) }
    }

    if fewer.size < details.size { expect ids_fitting(house, device, kind, fewer).size > 1 }
  }
}

fn expect_update(house: Map<Int, Known>, edit device: Device, id: Int, message: Str) {
  line = exchange(device.name, "")
  if not device.rooms.has(house[id].room) {
    expect line == ""
    return
  }

  if device.just_heard_of == (id, house[id]) {
    expect line == "SAY It {message}."
  } else {
    said = line.strip_prefix("SAY The ")?.strip_suffix(" {message}.") else panic("heard {line}")
    expect_shortest_description(house, device, id, said)
  }

  device.just_heard_of = (id, house[id])
}

fn describe_thing(edit house: Map<Int, Known>, id: Int) {
  thing = random_thing()
  parts = [thing.kind, thing.room] + thing.details[..thing.details.size - 1]
  is_confusable = house.any((other_id, other) => {
    other_id != id
      and other.kind == thing.kind
      and (thing.details.all(word => other.details.has(word))
        or other.details.all(word => thing.details.has(word)))
  })

  reply = exchange("appliance", "THING {id} {parts.join(",")}\n")
  expect if is_confusable { reply.starts_with("ERR confusable ") } else { reply == "OK" }
  if not is_confusable { house[id] = thing }
}

fn toggle_room(edit device: Device) {
  room = rooms[Sim.below(rooms.size)]
  command = if device.rooms.add(room) { "FOLLOW" } else { "UNFOLLOW" }
  if command == "UNFOLLOW" { device.rooms.swap_remove(room) }
  expect exchange(device.name, "{command} room {room}\n") == "OK"
}

// The steps take under 30 seconds in all, so only a pause ends a pronoun.
fn play_day() {
  var house = Map<Int, Known>(), devices = [Device { name: "one" }, Device { name: "two" }]
  for id in 0..6 { describe_thing(edit house, id) }
  for edit device in devices { toggle_room(edit device) }

  for step in 0..40 {
    id = Sim.below(6)
    match Sim.below(12) {
      0 | 1 => describe_thing(edit house, id)
      2 => {
        reply = exchange("appliance", "REMOVE {id}\n")
        expect reply == if house.swap_remove(id) is none { "ERR missing" } else { "OK" }
      }
      3 | 4 => toggle_room(edit devices[Sim.below(2)])
      5 => {
        wait(30s)

        // keeps it connected
        expect exchange("appliance", "EVENT nothing is on\n") == "ERR missing"
        for edit device in devices { device.just_heard_of = none }
      }
      else => if house.has(id) {
        message = "reads 0{step}.50"
        expect exchange("appliance", "EVENT {id} {message}\n") == "OK"
        for edit device in devices { expect_update(house, edit device, id, message) }
      }
    }
  }
}

test "every sentence of a random day is one that its listener can understand, and no longer" {
  scenarios.run(
    main.main,
    settings: ["--listen", "127.0.0.1:8090"],
    () => simulate(only: [], play_day),
  )
}
