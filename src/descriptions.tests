import ./helpers { thing }

test "a description fits a thing that has its noun and all of its words" {
  for (described, other, fits) in [
    ("lamp, hall", "lamp, hall, red", true),
    ("lamp, hall, red", "lamp, hall", false),
    ("lamp, hall", "lamp, study", false),
    ("lamp, study", "desk lamp, study", true),
    ("desk lamp, study", "floor lamp, study", false),
    ("desk lamp, study", "lamp, study, desk", true),
    ("lamp, bedroom", "lamp, guest bedroom", true),
    ("lamp, garden", "lamp, shed, garden", true),
    ("door, garage", "door opener, garage", false),
    ("lamp, bedroom 1", "lamp, bedroom 12", false),
  ] {
    expect full(thing("a {described}")).fits(thing("b {other}")) == fits
  }
}

test "a number is kept apart from the next one" {
  expect full(thing("a 3d printer, bedroom 2, number 2, 100 watt")).text()
    == "number 2, 100 watt bedroom 2, 3d printer"
}
