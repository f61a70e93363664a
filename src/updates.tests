import ./helpers { phrase, thing }
import ./topics { Topic }

test "a description only has to rule out the things that the listener follows" {
  house = [thing("a lamp, hall, red"), thing("b lamp, hall, blue"), thing("c lamp, study, red")]
  publication = Publication(house[0], "is on", house)
  cases: List<(Topic, Text?)> = [
    (:all, "red hall lamp"),
    (:room(phrase("hall")), "red lamp"),
    (:thing("a"), "lamp"),
    (:room(phrase("study")), none),
  ]
  for (topic, description) in cases {
    var followed = Topics()
    followed.add(topic)
    expect publication.for_listener(followed)?.description.text() == description
  }
}

test "a message begins with a letter, and stays on its line" {
  expect Message.of("is at -18.50 °C") is not none
  expect Message.of(each("", "5 minutes left", "is on\rSAY Run", "is on\u{2028}")) is none
}
