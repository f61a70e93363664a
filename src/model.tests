// Plays random days against the real main, and judges each sentence as a listener would. The model
// is written from the spec's words, and calls nothing of the broker's.
import sim
import server/scenarios { close, wait, write_bytes }
import ./main

with scenarios

// These share words and numbers, so that one thing's description often fits another.
const kinds = ["lamp", "lamp", "lamp", "desk lamp", "3d lamp", "lamp timer"]
const rooms = ["hall", "hall", "bedroom 2", "guest bedroom 2", "bedroom 12"]
const features = ["red", "desk", "dark red", "60 watt", "1.5 metre", "number 2"]
const id_count = 6

data Known { id: Int, kind: Text, room: Text, features: List<Text> }
type House = Map<Int, Known>

data Heard { subject: Known, message: Text, is_one_sentence: Bool }

// `pauses` counts the pauses since the device was last sent a sentence about a thing.
data Device {
  name: Text,
  topics: Set<Text> = Set(),
  last_update: Heard? = none,
  it: Known? = none,
  pauses: Int = 0,
}

fn exchange(connection: Str, text: Str) -> Text {
  write_bytes(connection, text, 100ms).bytes().utf8_lossy().trim_end()
}

fn pick(choices: [Str]) -> Text { choices[Sim.below(choices.size)] }

fn words_of(text: Str) -> List<Text> { text.replace(",", "").words().map(word => copy word) }

fn Known.details(self) -> List<Text> { @features + [@room] }

fn Known.phrases(self) -> List<Text> { @details() + [@kind] }

fn Known.in_full(self) -> Text { read_out(@details(), @kind) }

fn read_out(details: [Text], kind: Str) -> Text {
  var text = Text(kind)
  for detail in reverse details {
    numbers_meet = detail[detail.size - 1].is_digit() and text[0].is_digit()
    text = "{detail}{if numbers_meet { "," } else { "" }} {text}"
  }

  text
}

fn Known.is_fitted_by(self, said: [Text]) -> Bool {
  // Being number 2 doesn't move a lamp from bedroom 12 to bedroom 2.
  if said.has("bedroom 2") and @room == "bedroom 12" { return false }
  (heard, own) = (words_of(said.join(" ")), words_of(@in_full()))
  heard.last() == own.last() and heard.all(word => own.has(word))
}

fn Device.follows(self, thing: Known) -> Bool {
  @topics.any(topic => match topic.cut(' ') {
    ("room", some(room)) => room == thing.room
    ("kind", some(kind)) => thing.is_fitted_by([Text(kind)])
    ("thing", some(id)) => id == "{thing.id}"
    else => topic == "all"
  })
}

fn Device.ids_fitting(self, house: House, said: [Text]) -> List<Int> {
  house.filter_map((id, thing) => if @follows(thing) and thing.is_fitted_by(said) {
    id
  } else {
    none
  })
}

fn Device.expect_shortest_description(self, house: House, subject: Known, said: Str) {
  var choices: List<List<Text>> = [[]]
  for detail in subject.details() { choices += choices.map(chosen => chosen + [detail]) }

  // It's made of whole phrases, so its numbers are the subject's.
  used = choices.last_where(chosen => read_out(chosen, subject.kind) == said)
    else panic("{said} isn't a description of {subject}")
  expect @ids_fitting(house, used + [subject.kind]) == [subject.id]

  for chosen in choices {
    other = read_out(chosen, subject.kind)
    saving = words_of(said).size - words_of(other).size
    is_better =
      saving > 0 or (saving == 0 and chosen.has(subject.room) and not used.has(subject.room))
    if is_better { expect @ids_fitting(house, chosen + [subject.kind]).size > 1 }
  }
}

fn Device.remember(edit self, heard: Heard) {
  @last_update = heard
  @it = if heard.is_one_sentence { heard.subject } else { none }
  @pauses = 0
}

fn Device.expect_update(edit self, house: House, heard: Heard) {
  line = exchange(@name, "")
  if not @follows(heard.subject) {
    expect line == ""
    return
  }

  if @it == heard.subject and @pauses < 2 {
    expect line == "SAY It {heard.message}."
  } else {
    said =
      line.strip_prefix("SAY The ")?.strip_suffix(" {heard.message}.") else panic("heard {line}")
    @expect_shortest_description(house, heard.subject, said)
  }

  @remember(heard)
}

fn Device.ask_in_full(edit self, house: House) {
  reply = exchange(@name, "FULL\n")
  @it = none
  heard = copy @last_update else {
    expect reply == "SAY There has been no update yet.\nOK"
    return
  }

  if @ids_fitting(house, heard.subject.phrases()) == [heard.subject.id] {
    expect reply == "SAY The {heard.subject.in_full()} {heard.message}.\nOK"
    @remember(heard)
  } else {
    expect reply == "SAY The last update is out of date.\nOK"
  }
}

fn Device.follow_something(edit self) {
  topic = match Sim.below(4) {
    0 => "all"
    1 => "room {pick(rooms)}"
    2 => "kind {pick(kinds)}"
    else => "thing {Sim.below(id_count)}"
  }

  expect exchange(@name, "FOLLOW {topic}\n") == "OK"
  @topics.add(topic)
}

fn Device.unfollow_something(edit self) {
  topic = sim.one_of(@topics.keys() + ["room attic"])
  expect exchange(@name, "UNFOLLOW {topic}\n")
    == if @topics.has(topic) { "OK" } else { "ERR missing" }
  @topics.swap_remove(topic)
}

fn connect(name: Str) -> Device {
  var device = Device { name }
  for _ in 0..2 { device.follow_something() }

  device
}

fn describe_thing(edit house: House, id: Int) {
  chosen = features.filter(_ => Sim.below(3) == 0).map(feature => copy feature)
  thing = Known { id, kind: pick(kinds), room: pick(rooms), features: chosen }
  parts = ([thing.kind, thing.room] + thing.features).join(pick([", ", ", ", ","]))
  reply = exchange("appliance", "THING {id} {parts}\n")
  rivals = house.values().filter(other => {
    other.id != id and (other.is_fitted_by(thing.phrases()) or thing.is_fitted_by(other.phrases()))
  })

  if parts.contains("2,60") or parts.contains("2,1.5") {
    expect reply == "ERR bad number"
  } else if rivals.is_empty() {
    expect reply == "OK"
    house[id] = thing
  } else {
    expect rivals.any(rival => reply == "ERR confusable {rival.id}")
  }
}

fn publish(house: House, edit devices: [Device], id: Int, step: Int) {
  is_one_sentence = Sim.below(6) > 0
  message = "reads 1,0{step}.50{if is_one_sentence { "" } else { "!2 cats are in" }}"
  reply = exchange("appliance", "EVENT {id} {message}\n")
  expect reply == if house.has(id) { "OK" } else { "ERR missing" }
  subject = house.get(id) else return
  for edit device in devices {
    device.expect_update(house, Heard { subject, message, is_one_sentence })
  }
}

// The other steps take under 15 seconds in all, so a pronoun outlasts one pause but not two.
fn pause(edit devices: [Device]) {
  wait(15s)
  expect exchange("appliance", "EVENT nothing is on\n") == "ERR missing"  // keeps it connected
  for edit device in devices { device.pauses += 1 }
}

fn play_day(step_count: Int) {
  var house = House(), devices = [connect("one"), connect("two")], id = 0
  for each_id in 0..id_count { describe_thing(edit house, each_id) }

  for step in 0..step_count {
    // Half the steps stay with the same thing, so that there's often an "it" to get wrong.
    if Sim.below(2) == 0 { id = Sim.below(id_count) }
    which = Sim.below(devices.size)
    match Sim.below(24) {
      0..=2 => describe_thing(edit house, id)
      3 => {
        reply = exchange("appliance", "REMOVE {id}\n")
        expect reply == if house.swap_remove(id) is none { "ERR missing" } else { "OK" }
      }
      4 | 5 => devices[which].follow_something()
      6 => devices[which].unfollow_something()
      7..=9 => devices[which].ask_in_full(house)
      10 => pause(edit devices)
      11 => for _ in 0..2 { pause(edit devices) }
      12 => {
        close(devices[which].name)
        devices[which] = connect(devices[which].name)
      }
      else => publish(house, edit devices, id, step)
    }
  }

  for device in devices { expect exchange(device.name, "") == "" }
}

fn with_server(scenario: fn()) {
  scenarios.run(main.main, settings: ["--listen", "127.0.0.1:8090"], scenario)
}

// The parameter has Stet run this many times, and Sim.below draws another day for each run.
test "every sentence of a random day is one that its listener can understand, and no longer" (
  _day: Int,
) {
  set_time_limit(120s)
  with_server(() => play_day(40))
}

// A simulation has only so many steps for all of its runs, so these days are shorter.
test "the same holds whatever order the broker's tasks run in" {
  with_server(() => simulate(only: [], () => play_day(12)))
}
