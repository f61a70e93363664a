import server/saved_state { fake_tx, run_rules }
import ./helpers { phrase, thing }
import ./topics { Topics }

test "a thing replaces the one that has its id" {
  var household = Household {}
  household.put(thing("a lamp, hall"))
  household.put(thing("a lamp, study"))
  expect household.all() == [thing("a lamp, study")]
}

test "a thing is refused if it or another could no longer be singled out" {
  var household = Household {}
  household.put(thing("a lamp, hall, red"))
  described = each("lamp, hall, red", "lamp, hall", "lamp, hall, tall, red", "Red Lamp, hall")
  expect household.put(thing("b {described}")) fails :confusable("a")
  expect household.all().size == 1

  household.put(thing("b lamp, hall, blue"))
}

test "a hyphen can't tell two things apart" {
  (a, b) = each(
    ("lamp, living-room", "lamp, living room"),
    ("smoke-alarm, hall", "smoke alarm, hall"),
    ("heater, hall, wall-mounted", "heater, hall, wall, mounted"),
    ("fan, hall, big-red fast", "fan, hall, big red-fast"),
    ("toaster, hall, number twenty-two", "toaster, hall, number twenty two"),
    ("e-bike charger, garage", "bike charger, garage"),
    ("heater, hall, zone-2, kw, zone, 3 kw", "heater, hall, zone, 2-kw, zone 3, kw"),
  )
  (first, second) = each((a, b), (b, a))
  var household = Household {}
  household.put(thing("a {first}"))
  expect household.put(thing("b {second}")) fails :confusable("a")
}

test "a thing can be described again, but not as one of the others" {
  var household = Household {}
  household.put(thing("a lamp, hall"))
  household.put(thing("b lamp, study"))
  household.put(thing("a lamp, hall, red"))
  expect household.put(thing("b lamp, hall")) fails :confusable("a")
}

test "a removed thing's description is free for another" {
  var household = Household {}
  household.put(thing("a lamp, hall"))
  household.remove("a")
  expect household.remove("a") fails :missing
  household.put(thing("b lamp, hall"))
}

test "a full household refuses a new thing, but an old one can still be changed" {
  var household = Household {}
  for i in 0..max_things { household.put(thing("{i} lamp, room {i}")) }

  expect household.put(thing("new fan, hall")) fails :full
  household.put(thing("7 fan, hall"))
}

test "a confusable thing isn't saved, even by a change that skips put" {
  var before = Household {}
  before.put(thing("a lamp, hall, red"))
  for (described, is_saved) in [
    ("lamp, hall", false),
    ("lamp, hall, red, tall", false),
    ("lamp, hall, blue", true),
  ] {
    var after = copy before, tx = fake_tx("", Moment.epoch())
    after.things.put("b", thing("b {described}"))
    run_rules(before, after, edit tx)
    expect (tx.broken_rule is none) == is_saved
  }
}

test "an event is set beside the whole household, if its subject is in it" {
  var household = Household {}
  household.put(thing("a lamp, hall"))
  household.put(thing("b lamp, study"))
  update = household.publication("b", "is on").for_listener(Topics.everything())
  expect update?.description.text() == "study lamp"
  expect household.publication("c", "is on") fails :missing
}

// Returns every way of cutting the text into features.
fn cuts_of(text: Str) -> List<Text> {
  (first, rest) = text.cut(' ')
  later = rest else return [Text(text)]
  cuts_of(later).flat_map(cut => [" ", ", "].map(gap => "{first}{gap}{cut}"))
}

test "however two things cut the same words into features, they're never called the same" {
  cuts = cuts_of("zone 2 kw zone 3 kw")
  joint = each(" ", "-")
  for first in cuts.map(cut => cut.replace(" 2", "{joint}2").replace(",-", ", ")) {
    for second in cuts {
      var household = Household {}, said = Map<Text, Text>()
      for at, features in [first[..], second, "zone 2, zone 3, red", "2 kw, 3 kw, red"] {
        household.put(thing("{at} heater, hall, {features}")) catch :confusable(_) {}
      }

      for subject in household.all() {
        update = household.publication(subject.id, "is on").for_listener(Topics.everything())
          else panic("everything is followed")
        for description in [update.description, descriptions.full(subject)] {
          expect said.get_or_insert(description.text().replace("-", " "), subject.id) == subject.id
        }
      }
    }
  }
}

// Whether a broker from before numbers were taken whole would rule the phrase out for a thing that
// has the other one, and each word in a feature of its own.
fn was_ruled_out(said: [Str], own: [Str]) -> Bool {
  has_pattern = any start in 0..=own.size - said.size {
    every at, word in said { (word == "zone") == (own[start + at] == "zone") }
  }

  has_pattern and not said.all(word => own.has(word)) and not said.all(word => word == said[0])
}

test "a number in two words never makes two things confusable that an older broker told apart" {
  vocabulary = ["zone", "1", "2", "twenty", "one"]
  var phrases: List<List<Str>> = [[]]
  for _ in 0..3 {
    phrases = [[]] + phrases.flat_map(start => vocabulary.map(word => start + [word]))
  }

  spare = vocabulary.map(word => "spare {word} key").join(", ")
  for own in phrases[1..] {
    other = thing("b valve, hall, {own.join(" ")}, {spare}")
    for said in phrases[1..] {
      if was_ruled_out(said, own) { expect not other.matches(phrase(said.join(" "))) }
    }
  }
}

test "two things that an older broker saved with the same full description are still heard" {
  var household = Household {}
  household.things.put("a", thing("a heater, hall, zone 2, kw, zone, 3 kw"))
  household.things.put("b", thing("b heater, hall, zone, 2 kw, zone 3, kw"))
  for (id, said) in [("a", "zone 2 heater"), ("b", "2 kw heater")] {
    expect household.publication(id, "is on").for_listener(Topics.everything())?.description.text()
      == said
  }
}
