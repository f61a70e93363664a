import ./helpers { thing }

test "a listener that has left is no longer kept with the states that it was sent" {
  var household = Household(), states = States()
  household.put(thing("a lamp, hall"))
  version = states.replace(household, "a", "power", "is on")
  for listener in 1..=3 { states.mark_sent("a", version, ListenerId(listener)) }

  states.forget_listener(ListenerId(2))
  expect states.repeated(household, "a", "power", "is on")?.sent_to
    == [ListenerId(1), ListenerId(3)]
}

test "the states of things that come and go don't pile up" {
  var household = Household(), states = States()
  for id in ["a", "b", "c"] {
    household.put(thing("{id} lamp, hall"))
    _ = states.replace(household, Id(id), "power", "is on")
    household.remove(Id(id))
  }

  expect states.things.size() == 1
}
