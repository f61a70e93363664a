// Plays random days against the real main, and judges each sentence as a listener would. The model
// is written from the spec's words, and calls nothing of the broker's.
import sim
import server/scenarios { close, wait }
import ./scenes/harness { with_server }

with scenarios

// What a day's things are made from. Each has words or numbers in common, so that one thing's
// description often fits another.
data Vocabulary { kinds: List<Text>, rooms: List<Text>, features: List<Text> }

const shared_numbers = Vocabulary {
  kinds: ["lamp", "lamp", "lamp", "desk lamp", "3d lamp", "60 watt lamp", "lamp timer"],
  rooms: ["hall", "hall", "bedroom 2", "guest bedroom 2", "bedroom 12"],
  features: ["red", "desk", "dark red", "60 watt", "1.5 metre", "number 2"],
}

const nested_rooms = Vocabulary {
  kinds: ["door", "door", "door", "garage door", "back door", "garage back door"],
  rooms: ["garage", "garage", "back garage", "garage back", "old back garage", "old garage"],
  features: ["red", "back", "old", "garage", "back garage"],
}

const mixed_hyphens = Vocabulary {
  kinds: ["lamp", "lamp", "lamp", "desk lamp", "desk-lamp", "60-watt lamp", "lamp-timer"],
  rooms: ["living room", "living-room", "en-suite", "guest en suite", "bedroom-2"],
  features: ["red", "desk", "dark red", "dark-red", "wall-mounted", "60-watt"],
}

const several_numbers = Vocabulary {
  kinds: ["fan", "fan", "fan", "2-gang 1-way fan", "2-gang 2-way fan", "twenty-inch fan"],
  rooms: ["zone 1", "zone 1-1", "zone 1-2", "zone 2-1", "zone twenty", "zone twenty-four"],
  features: ["red", "1-gang 2-way", "twenty-inch", "four-inch", "twenty-four-inch"],
}

const lettered_numbers = Vocabulary {
  kinds: ["charger", "charger", "charger", "12v input charger", "24v input charger"],
  rooms: ["bay 2", "bay 3a", "bay 4a", "bay 12", "garage"],
  features: ["12v input", "24v input", "12v output", "24v output", "2 amp", "3a fuse"],
}

const id_count = 6

data Known { id: Int, kind: Text, room: Text, features: List<Text> }
type House = Map<Int, Known>

data Heard { subject: Known, message: Text, is_one_sentence: Bool }

// The room and features that a description names, and its kind.
data Named { features: List<Text> = [], room: Text? = none, kind: Text }

// The latest message for each thing's id and state's name.
type Latest = Map<(Int, Text), Text>

// `pauses` counts the pauses since the device was last sent a sentence about a thing. `given` has
// the states that it has heard since they last changed.
data Device {
  name: Text,
  topics: Set<Text> = Set(),
  last_update: Heard? = none,
  it: Known? = none,
  pauses: Int = 0,
  given: Set<(Int, Text)> = Set(),
}

// The timeouts are short, so that only the pauses can end an "it".
fn send(connection: Str, request: Str) -> Text { harness.send(connection, request, timeout: 100ms) }

fn sent_to(connection: Str) -> Text { harness.heard(connection, timeout: 100ms) }

fn pick(choices: [Text]) -> Text { choices[Sim.below(choices.size)] }

// A listener can't hear a hyphen, though it makes a description a word shorter.
fn by_ear(text: Str) -> Text { text.replace("-", " ") }

fn length_of(text: Str) -> Int { text.words().count() }

fn words_of(text: Str) -> List<Text> {
  by_ear(text).replace(",", "").words().map(word => copy word)
}

fn Known.in_full(self) -> Named { Named { features: @features, room: @room, kind: @kind } }

fn Known.choices(self) -> List<Named> {
  var found = List.filled(1, Named { kind: @kind })
  for feature in @features {
    found += found.map(named => Named { ..named, features: named.features + [feature] })
  }

  found + found.map(named => Named { ..named, room: @room })
}

fn Named.read_out(self) -> Text {
  var text = copy @kind, details = copy @features
  if @room is some(room) { details.push(room) }
  for detail in reverse details {
    is_in_kind = by_ear(" {@kind} ").contains(by_ear(" {detail} "))
    if is_in_kind and not words_of(detail).any(word => is_number(word)) { continue }
    numbers_meet = ends_with_number(detail) and is_number(words_of(text)[0])
    text = "{detail}{if numbers_meet { "," } else { "" }} {text}"
  }

  text
}

fn has_every_word(text: Str, of: Str) -> Bool {
  own = words_of(text)
  words_of(of).all(word => own.has(word))
}

fn is_number(word: Str) -> Bool {
  word[0].is_digit() or word is "twenty" | "four" | "twentyfour"
}

fn ends_with_number(text: Str) -> Bool {
  text[text.size - 1].is_digit() or text.ends_with("twenty") or text.ends_with("four")
}

// The phrase between spaces, with each number as one word.
fn exactly(phrase: Str) -> Text { " {by_ear(phrase).replace("twenty four", "twentyfour")} " }

// No vocabulary has two numbers in the same place that end in different letters.
fn but_for_numbers(phrase: Str) -> Text {
  " {words_of(phrase).map(word => if is_number(word) { Text("#") } else { copy word }).join(" ")} "
}

fn Known.only_has_with_other_numbers(self, phrase: Str) -> Bool {
  phrases = @features + [@room, @kind]
  but_for_numbers(phrase).contains("#")
    and phrases.any(own => {
      but_for_numbers(exactly(own)).contains(but_for_numbers(exactly(phrase)))
        or but_for_numbers(own).contains(but_for_numbers(phrase))
    })
    and not phrases.any(own => exactly(own).contains(exactly(phrase)))
}

fn Known.is_fitted_by(self, named: Named) -> Bool {
  var said = named.features + [named.kind]
  if named.room is some(room) { said.push(room) }
  if said.any(phrase => @only_has_with_other_numbers(phrase)) { return false }
  (heard, own) = (named.read_out(), @in_full().read_out())
  if named.room is some(shorter)
      and has_every_word(@room, shorter)
      and not has_every_word(shorter, @room)
      and not has_every_word(heard, @room)
      and not has_every_word("{@kind} {@features.join(" ")}", shorter) {
    return false
  }

  words_of(heard).last() == words_of(own).last() and has_every_word(own, heard)
}

fn Device.follows(self, thing: Known) -> Bool {
  @topics.any(topic => match topic.cut(' ') {
    ("room", some(room)) => by_ear(room) == by_ear(thing.room)
    ("kind", some(kind)) => thing.is_fitted_by(Named { kind })
    ("thing", some(id)) => id == "{thing.id}"
    else => topic == "all"
  })
}

fn Device.ids_fitting(self, house: House, named: Named) -> List<Int> {
  house.filter_map((id, thing) => if @follows(thing) and thing.is_fitted_by(named) {
    id
  } else {
    none
  })
}

fn Device.expect_shortest_description(self, house: House, subject: Known, said: Str) {
  // It's made of whole phrases, so its numbers are the subject's.
  choices = subject.choices()
  used = choices.last_where(named => named.read_out() == said)
    else panic("{said} isn't a description of {subject}")
  expect @ids_fitting(house, used) == [subject.id]

  for other in choices {
    saving = length_of(said) - length_of(other.read_out())
    is_better = saving > 0 or (saving == 0 and other.room is not none and used.room is none)
    if is_better { expect @ids_fitting(house, other).size > 1 }
  }
}

fn Device.remember(edit self, heard: Heard) {
  @last_update = heard
  @it = if heard.is_one_sentence { heard.subject } else { none }
  @pauses = 0
}

fn Device.expect_update(edit self, house: House, heard: Heard) {
  line = sent_to(@name)
  if not @follows(heard.subject) {
    expect line == ""
    return
  }

  @expect_sentence(house, heard, line)
}

fn Device.expect_sentence(edit self, house: House, heard: Heard, line: Str) {
  if @it == heard.subject and @pauses < 2 {
    expect line == "SAY It {heard.message}."
  } else {
    said =
      line.strip_prefix("SAY The ")?.strip_suffix(" {heard.message}.") else panic("heard {line}")
    @expect_shortest_description(house, heard.subject, said)
  }

  @remember(heard)
}

fn Device.ask_in_full(edit self, house: House) {
  reply = send(@name, "FULL")
  @it = none
  heard = copy @last_update else {
    expect reply == "SAY There has been no update yet.\nOK"
    return
  }

  if @ids_fitting(house, heard.subject.in_full()) == [heard.subject.id] {
    expect reply == "SAY The {heard.subject.in_full().read_out()} {heard.message}.\nOK"
    @remember(heard)
  } else {
    expect reply == "SAY The last update is out of date.\nOK"
  }
}

fn any_topic(vocabulary: Vocabulary) -> Text {
  match Sim.below(4) {
    0 => "all"
    1 => "room {pick(vocabulary.rooms)}"
    2 => "kind {pick(vocabulary.kinds)}"
    else => "thing {Sim.below(id_count)}"
  }
}

fn Device.follow_something(edit self, vocabulary: Vocabulary) {
  topic = any_topic(vocabulary)
  expect send(@name, "FOLLOW {topic}") == "OK"
  @topics.add(by_ear(topic))
}

fn Device.unfollow_something(edit self) {
  topic = sim.one_of(@topics.keys() + ["room attic"])
  expect send(@name, "UNFOLLOW {topic}") == if @topics.has(topic) { "OK" } else { "ERR missing" }
  @topics.swap_remove(topic)
}

fn connect(name: Str, vocabulary: Vocabulary) -> Device {
  var device = Device { name }
  for _ in 0..2 { device.follow_something(vocabulary) }

  device
}

fn describe_thing(edit house: House, id: Int, vocabulary: Vocabulary) {
  chosen = vocabulary.features.filter(_ => Sim.below(3) == 0)
  thing = Known { id, kind: pick(vocabulary.kinds), room: pick(vocabulary.rooms), features: chosen }
  parts = ([thing.kind, thing.room] + thing.features).join(pick([", ", ", ", ","]))
  reply = send("appliance", "THING {id} {parts}")
  rivals = house.values().filter(other => {
    other.id != id and (other.is_fitted_by(thing.in_full()) or thing.is_fitted_by(other.in_full()))
  })

  if ["2,60", "2,1", "2,2", "2,3", "1,1"].any(digits => parts.contains(digits)) {
    expect reply == "ERR bad number"
  } else if rivals.is_empty() {
    expect reply == "OK"
    house[id] = thing
  } else {
    expect rivals.any(rival => reply == "ERR confusable {rival.id}")
  }
}

fn publish(house: House, edit devices: [Device], id: Int, step: Int) {
  is_one_sentence = Sim.below(6) > 0
  message = "reads 1,0{step}.50{if is_one_sentence { "" } else { "!2 cats are in" }}"
  reply = send("appliance", "EVENT {id} {message}")
  expect reply == if house.has(id) { "OK" } else { "ERR missing" }
  subject = house.get(id) else return
  for edit device in devices {
    device.expect_update(house, Heard { subject, message, is_one_sentence })
  }
}

const state_names: List<Text> = ["door", "temp"]

const state_messages: List<Text> = [
  "reads 20",
  "reads 20",
  "reads 20.0",
  "reads 1,200! 2 cats are in",
]

fn heard_of(subject: Known, message: Str) -> Heard {
  Heard { subject, message, is_one_sentence: not message.contains("!") }
}

fn report(house: House, edit latest: Latest, edit devices: [Device], id: Int) {
  (name, message) = (pick(state_names), pick(state_messages))
  reply = send("appliance", "STATE {id} {name}: {message}")
  expect reply == if house.has(id) { "OK" } else { "ERR missing" }
  subject = house.get(id) else return
  key = (id, name)
  for edit device in devices {
    if latest.get(key) != message { device.given.swap_remove(key) }
    if device.given.has(key) {
      expect sent_to(device.name) == ""
    } else {
      device.expect_update(house, heard_of(subject, message))
      if device.follows(subject) { device.given.add(key) }
    }
  }

  latest[key] = message
}

fn clear(edit latest: Latest, id: Int) {
  name = pick(state_names)
  reply = send("appliance", "CLEAR {id} {name}")
  expect reply == if latest.swap_remove((id, name)) is none { "ERR missing" } else { "OK" }
}

fn Device.ask_status(edit self, house: House, latest: Latest, topic: Text) {
  asked = Device { name: "", topics: Set.of([topic]) }
  keys = latest.keys()
    .filter(((id, _)) => asked.follows(house[id]) and @follows(house[id]))
    .sorted_by(((id, name)) => (by_ear(house[id].room), id, copy name))
  reply = send(@name, "STATUS {topic}")
  if keys.is_empty() {
    expect reply == "SAY There is nothing to report.\nOK"
    @it = none
    return
  }

  lines = reply.lines()
  expect lines.size == keys.size + 1 and lines.last() == "OK"
  for at, key in keys {
    @expect_sentence(house, heard_of(house[key.0], latest[key]), lines[at])
    @given.add(key)
  }
}

// The other steps take under 15 seconds in all, so a pronoun outlasts one pause but not two.
fn pause(edit devices: [Device]) {
  wait(15s)
  for edit device in devices { device.pauses += 1 }
}

fn play_day(step_count: Int, vocabulary: Vocabulary, has_states: Bool = false) {
  var latest = Latest()
  var house = House(), devices = [connect("one", vocabulary), connect("two", vocabulary)], id = 0
  for each_id in 0..id_count { describe_thing(edit house, each_id, vocabulary) }

  for step in 0..step_count {
    // Half the steps stay with the same thing, so that there's often an "it" to get wrong.
    if Sim.below(2) == 0 { id = Sim.below(id_count) }
    which = Sim.below(devices.size)
    before = copy house.get(id)
    match Sim.below(if has_states { 72 } else { 24 }) {
      0..=2 => describe_thing(edit house, id, vocabulary)
      3 => {
        reply = send("appliance", "REMOVE {id}")
        expect reply == if house.swap_remove(id) is none { "ERR missing" } else { "OK" }
      }
      4 | 5 => devices[which].follow_something(vocabulary)
      6 => devices[which].unfollow_something()
      7..=9 => devices[which].ask_in_full(house)
      10 => pause(edit devices)
      11 => for _ in 0..2 { pause(edit devices) }
      12 => {
        close(devices[which].name)
        devices[which] = connect(devices[which].name, vocabulary)
      }
      13..=23 => publish(house, edit devices, id, step)
      24..=26 => clear(edit latest, id)
      27..=35 => devices[which].ask_status(house, latest, any_topic(vocabulary))
      36..=38 => devices[which].ask_status(house, latest, "all")
      else => report(house, edit latest, edit devices, id)
    }

    if house.get(id) != before { latest.retain((key, _) => key.0 != id) }
  }

  for device in devices { expect sent_to(device.name) == "" }
}

// The parameter has Stet run this many times, and Sim.below draws another day for each run.
test "every sentence of a random day is one that its listener can understand, and no longer" (
  _day: Int,
) {
  set_time_limit(120s)
  with_server(() => play_day(40, shared_numbers))
}

test "the same holds where one room's name is part of another's" (_day: Int) {
  set_time_limit(120s)
  with_server(() => play_day(40, nested_rooms))
}

test "the same holds where words have hyphens, and each is heard just where it was given" (
  _day: Int,
) {
  set_time_limit(120s)
  with_server(() => play_day(40, mixed_hyphens, has_states: Sim.below(2) == 0))
}

test "the same holds where a phrase has two numbers, or a number has two words" (_day: Int) {
  set_time_limit(120s)
  with_server(() => play_day(40, several_numbers, has_states: Sim.below(2) == 0))
}

test "the same holds where a number has a letter after it" (_day: Int) {
  set_time_limit(120s)
  with_server(() => play_day(40, lettered_numbers, has_states: Sim.below(2) == 0))
}

test "the same holds of reports and answers, and just the reports that were given are spared" (
  _day: Int,
) {
  set_time_limit(120s)
  with_server(
    () => play_day(
      40,
      if Sim.below(2) == 0 { shared_numbers } else { nested_rooms },
      has_states: true,
    )
  )
}

// A simulation has only so many steps for all of its runs, so these days are shorter.
test "the same holds whatever order the broker's tasks run in" {
  with_server(() => simulate(only: [], () => play_day(12, shared_numbers)))
}
