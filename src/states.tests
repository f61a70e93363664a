test "a listener that has left is no longer kept with the states that it was sent" {
  var states = States()
  version = states.replace("a", "power", "is on")
  for listener in 1..=3 { states.mark_sent("a", version, ListenerId(listener)) }

  states.forget_listener(ListenerId(2))
  expect states.repeated("a", "power", "is on")?.sent_to == [ListenerId(1), ListenerId(3)]
}
