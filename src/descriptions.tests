import ./helpers { phrase, thing }

test "a description fits a thing that has its noun and all of its words" {
  for (described, other, fits) in [
    ("lamp, hall", "lamp, hall, red", true),
    ("lamp, hall, red", "lamp, hall", false),
    ("lamp, hall", "lamp, study", false),
    ("lamp, study", "desk lamp, study", true),
    ("desk lamp, study", "floor lamp, study", false),
    ("desk lamp, study", "lamp, study, desk", true),
    ("lamp, garden", "lamp, shed, garden", true),
    ("door, garage", "door opener, garage", false),
    ("lamp, bedroom 1", "lamp, bedroom 12", false),
    ("lamp, hall, bedroom 2", "lamp, hall, guest bedroom 2", true),
    ("lamp, hall, bedroom 2", "lamp, hall, bedroom number 2", true),
    ("lamp, hall, bedroom 2", "lamp, hall, bedroom 1 and 2", false),
    ("lamp, hall, bedroom 1", "lamp, hall, bedroom 1 and 2", true),
    ("valve, hall, zone 1", "valve, hall, zone 1-2", true),
    ("valve, hall, zone 2", "valve, hall, zone 1-2", false),
    ("valve, hall, zone 1-2", "valve, hall, zone 1, 2 way", true),
    ("fan, hall, twenty-inch", "fan, hall, twenty-four-inch, twenty inch", true),
    ("fan, hall, four inch", "fan, hall, size twenty, four inch", true),
    ("lamp, bedroom 2", "lamp, bedroom, number 2", true),
    ("lamp, hall, channel 2", "lamp, hall, channel 1, channel 2", true),
    ("2 slice toaster, hall", "800 watt toaster, hall, 2 slice", true),
    ("3d lamp, hall", "60w lamp, hall, 3d", true),
  ] {
    expect full(thing("a {described}")).fits(thing("b {other}")) == fits
  }
}

test "a room rules out one with a longer name, unless either thing's other words make up for it" {
  for (described, other, fits) in [
    ("lamp, bedroom", "lamp, guest bedroom", false),
    ("lamp, bedroom 2", "lamp, guest bedroom 2", false),
    ("lamp, bedroom 2", "lamp, bedroom number 2", false),
    ("lamp, bedroom 2", "lamp, bedroom 1 and 2", false),
    ("lamp, back hall", "lamp, hall back", true),
    ("lamp, hall", "lamp, hall hall", true),
    ("lamp, bedroom, guest", "lamp, guest bedroom", true),
    ("guest lamp, bedroom, back", "lamp, back guest bedroom", true),
    ("guest lamp, bedroom", "lamp, back guest bedroom", false),
    ("door, back hall", "hall door, old back hall, back", true),
    ("door, back hall", "hall door, old back hall", false),
  ] {
    expect full(thing("a {described}")).fits(thing("b {other}")) == fits
  }
}

test "a numbered kind, room or feature fits just the things that have that number in that place" {
  numbers = each("1 2", "1.5 15", "1st 2nd", "one two").words().list()
  (kind, room, feature) = (numbers[each(0..2)], numbers[each(0..2)], numbers[each(0..2)])
  guest = each("", "guest ")
  fan = thing("a {kind} speed fan, {guest}bedroom {room}, number {feature}")
  for said in numbers {
    named = thing("b {said} speed fan, bedroom {said}, number {said}")
    expect Description { details: [], kind: named.kind }.fits(fan) == (said == kind)
    expect Description { details: [named.room], kind: phrase("fan") }.fits(fan) == (said == room)
    expect Description { details: named.features, kind: phrase("fan") }.fits(fan)
      == (said == feature)
  }
}

// Returns the phrase with each choice of those numbers in place of its #s.
fn fillings(pattern: Str, numbers: [Str]) -> List<Text> {
  (before, rest) = pattern.cut('#')
  after = rest else return [Text(pattern)]
  fillings(after, numbers).flat_map(ending => numbers.map(number => "{before}{number}{ending}"))
}

// The thing has every word of each phrase, so only the places of its numbers can rule one out.
fn expect_only_own_numbers_fit(pattern: Str, numbers: [Str]) {
  phrases = fillings(pattern, numbers)
  spare = numbers.map(number => "spare {number} key").join(", ")
  for own in phrases {
    for fan in ["{own} fan, hall", "fan, {own}", "fan, hall, {own}"].map(
      described => thing("a {described}, {spare}")
    ) {
      for said in phrases {
        expect Description { details: [phrase(said)], kind: phrase("fan") }.fits(fan)
          == (said == own)
      }
    }
  }
}

test "a phrase fits just the things that have each of its numbers, whole and in its place" {
  expect_only_own_numbers_fit(
    each("zone #", "#-inch", "floor # bedroom #", "#-gang #-way", "# by #"),
    ["1", "2nd", "twenty", "four", "twenty-four"],
  )
  expect_only_own_numbers_fit("zone #-#-#", ["1", "2", "12"])
}

test "so does one whose numbers have letters after them" {
  expect_only_own_numbers_fit(
    each("bedroom #", "# input", "# in # out"),
    each(
      ["12v", "24v", "1.5v", "12", "twenty-four"],
      ["3a", "4a", "3", "three", "3a1"],
      ["500w", "2kw", "60w", "60", "one"],
      ["1st", "2nd", "3rd", "4th", "5"],
      ["5л", "10л", "1.5л", "5", "five"],
    ),
  )
}

test "two numbers that end in different letters don't rule each other out, unless they're ordinals" {
  for (a, b) in [("3d", "4k"), ("3a", "3b"), ("2nd", "12v"), ("5é", "6ũ")] {
    for (kind, feature) in [(a, b), (b, a)] {
      expect thing("t {kind} tv, lounge, {feature}").is_a(phrase("{feature} tv"))
    }
  }
}

test "a room or a feature is left out just when the kind says it, and it has no number" {
  kind = "side two car mp3 garage door"
  vocabulary = "{kind} gar".words().map(word => copy word)
  var details = copy vocabulary
  for _ in 0..2 {
    details = vocabulary + details.flat_map(start => vocabulary.map(word => "{start} {word}"))
  }

  for detail in details {
    has_number = detail.contains("two") or detail.contains("3")
    said = if " {kind} ".contains(" {detail} ") and not has_number { "" } else { "{detail} " }
    expect full(thing("a {kind}, {detail}, red")).text() == "red {said}{kind}"
    expect full(thing("a {kind}, hall, {detail}")).text() == "{said}hall {kind}"
  }
}

test "leaving out a room doesn't run two numbers together" {
  expect full(thing("a 2 car garage door, garage, number 1")).text()
    == "number 1, 2 car garage door"
}

test "a kind says a room or a feature whatever their hyphens, unless it has a number word" {
  for (described, said) in [
    ("garage-door opener, garage", "garage-door opener"),
    ("en suite light, en-suite", "en suite light"),
    ("en-suite light, en suite", "en-suite light"),
    ("two-way switch, hall, two-way", "two-way hall two-way switch"),
  ] {
    expect full(thing("a {described}")).text() == said
  }
}

test "a number in a hyphenated word has its place, like any other" {
  (room, power) = (each("bedroom 3", "bedroom-3"), each("2 kw", "2-kw"))
  named = thing("a heater, {each("bedroom 2", "bedroom-2")}")
  expect not full(named).fits(thing("b heater, {room}, {power}"))
}

test "a number is kept apart from the next one" {
  expect full(thing("a 3d printer, bedroom 2, number 2, 100 watt")).text()
    == "number 2, 100 watt bedroom 2, 3d printer"
}

// The ways of saying a number in several words, which between them use every such word.
fn long_numbers() -> List<Text> {
  units = "one two three four five six seven eight nine 7"
  teens = "ten eleven twelve thirteen fourteen fifteen sixteen seventeen eighteen nineteen"
  tens = "twenty thirty forty fifty sixty seventy eighty ninety 20"
  first_places = "first second third fourth fifth sixth seventh eighth ninth 2nd"
  later_places = """
    tenth eleventh twelfth thirteenth fourteenth fifteenth sixteenth seventeenth eighteenth
    nineteenth twentieth thirtieth fortieth fiftieth sixtieth seventieth eightieth ninetieth
    """

  var found = List<Text>()
  for (lefts, rights) in [
    (tens, "{units} {first_places}"),
    (units, "hundred thousand million billion hundredth thousandth dozen half quarter point"),
    ("hundred thousand", "{units} {teens} {tens} {first_places} {later_places}"),
    ("point minus", "zero nought {units}"),
  ] {
    for left in lefts.words() { found += rights.words().map(right => "{left} {right}") }
  }

  found
}

test "two phrases never make one number, however it's written, and one phrase's stays whole" {
  for number in long_numbers() {
    halves = number.replace(" ", ", ")
    expect full(thing("a fan, hall, size {halves} speed")).text() == "size {halves} speed hall fan"
    expect full(thing("a fan, hall, size-{halves}-speed")).text() == "size-{halves}-speed hall fan"
    expect full(thing("a fan, hall, size {number}")).text() == "size {number} hall fan"
  }
}
