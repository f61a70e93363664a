import ./helpers { thing }

test "a thing replaces the one that has its id" {
  var household = Household {}
  household.put(thing("a lamp, hall"))
  household.put(thing("a lamp, study"))
  expect household.all() == [thing("a lamp, study")]
}

test "a full household refuses a new thing, but an old one can still be changed" {
  var household = Household {}
  for i in 0..max_things { household.put(thing("{i} lamp, room {i}")) }

  expect household.put(thing("new fan, hall")) fails :full
  household.put(thing("7 fan, hall"))
}
