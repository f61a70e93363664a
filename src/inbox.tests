import ./helpers { thing }
import ./topics { Topics }
import ./updates { Publication }

fn reading(number: Int) -> Update {
  meter = thing("a meter, hall")
  Publication(meter, "reads {number}", [meter]).for_listener(Topics.everything())
    else panic("everything is followed")
}

fn add_readings(edit inbox: Inbox, from: Int, to: Int) {
  for number in from..to { inbox.add(reading(number)) }
}

test "1,000 updates can wait, and any more push out the oldest" {
  var inbox = Inbox()
  extra = each(0, 1, 12)
  add_readings(edit inbox, 0, 1_000 + extra)

  if extra > 0 { expect inbox.take_news() == :missed(extra) }
  for number in extra..1_000 + extra {
    expect inbox.has_news()
    expect inbox.take_news() == :update(reading(number))
  }

  expect not inbox.has_news() and inbox.take_news() is none
}

test "a listener that falls behind again is told of each gap where it comes" {
  var inbox = Inbox()
  add_readings(edit inbox, 0, 1_002)
  expect inbox.take_news() == :missed(2)
  expect inbox.take_news() == :update(reading(2))

  add_readings(edit inbox, 1_002, 1_006)
  expect inbox.take_news() == :missed(3)
  expect inbox.take_news() == :update(reading(6))
}
