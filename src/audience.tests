test "there's a place for another listener once one has left" {
  var audience = Audience {}
  for _ in 0..max_listeners { audience.follow(audience.new_id(), :all) }

  late = audience.new_id()
  expect audience.follow(late, :all) fails :full
  audience.follow(ListenerId(1), :thing("a"))

  audience.leave(ListenerId(1))
  audience.follow(late, :all)
}
