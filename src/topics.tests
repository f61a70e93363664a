import ./helpers { phrase, thing }

fn followed_ids(topics: Topics) -> Text {
  house = [
    thing("a smoke alarm, kitchen"),
    thing("b lamp, kitchen"),
    thing("c alarm, back kitchen"),
    thing("d alarm clock, bedroom"),
  ]
  topics.followed(house).map(followed => followed.id).join("")
}

test "a topic is everything, a room, a kind or one thing" {
  cases: List<(Topic, Text)> = [
    (:all, "abcd"),
    (:room(phrase("kitchen")), "ab"),
    (:kind(phrase("alarm")), "ac"),
    (:kind(phrase("smoke alarm")), "a"),
    (:thing("d"), "d"),
  ]
  for (topic, ids) in cases { expect followed_ids(Topics { list: [topic] }) == ids }
}

test "topics add up, and are removed one at a time" {
  var topics = Topics()
  expect followed_ids(topics) == ""
  topics.add(:room(phrase("kitchen")))
  topics.add(:room(phrase("kitchen")))
  topics.add(:kind(phrase("alarm")))
  expect followed_ids(topics) == "abc"

  topics.remove(:room(phrase("kitchen")))
  expect followed_ids(topics) == "ac"
  expect topics.remove(:thing("a")) fails :missing
}

test "a listener has a limited number of topics" {
  var topics = Topics()
  for i in 0..max_topics { topics.add(:thing("{i}")) }

  topics.add(:thing("0"))
  expect topics.add(:all) fails :full
}

test "a listener can follow 30 kinds of alarm, and as many of any other noun" {
  var topics = Topics()
  for noun in ["alarm", "sensor", "lamp"] {
    for i in 0..30 { topics.add(:kind(phrase("type{i} {noun}"))) }
    expect topics.add(:kind(phrase("smoke {noun}"))) fails :full
    topics.add(:kind(phrase("type0 {noun}")))
  }

  topics.add(:room(phrase("hall")))
  topics.remove(:kind(phrase("type0 alarm")))
  topics.add(:kind(phrase("smoke alarm")))
}

test "a topic is the same with hyphens or with spaces" {
  cases: List<(Topic, Topic, Text)> = [
    (:room(phrase("back kitchen")), :room(phrase("back-kitchen")), "c"),
    (:kind(phrase("smoke alarm")), :kind(phrase("smoke-alarm")), "a"),
  ]
  for (spaced, hyphenated, ids) in cases {
    for (first, second) in [(spaced, hyphenated), (hyphenated, spaced)] {
      var topics = Topics()
      topics.add(first)
      topics.add(second)
      expect followed_ids(topics) == ids

      topics.remove(second)
      expect followed_ids(topics) == ""
      expect topics.remove(first) fails :missing
    }
  }
}

test "a hyphenated word is one of a noun's 60, even if the noun is its last part" {
  var topics = Topics()
  for i in 0..29 { topics.add(:kind(phrase("type-{i}-a-b alarm"))) }
  for kind in ["smoke-alarm", "car-alarm"] { topics.add(:kind(phrase(kind))) }

  expect topics.add(:kind(phrase("fire-alarm"))) fails :full
  topics.add(:kind(phrase("smoke alarm")))
}
