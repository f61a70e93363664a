import ./helpers { thing }

fn followed_ids(topics: Topics) -> Text {
  house = [
    thing("a smoke alarm, kitchen"),
    thing("b lamp, kitchen"),
    thing("c alarm, back kitchen"),
    thing("d alarm clock, bedroom"),
  ]
  topics.followed(house).map(followed => followed.id).join("")
}

test "a topic is everything, a room, a kind or one thing" {
  cases: List<(Topic, Text)> = [
    (:all, "abcd"),
    (:room(["kitchen"]), "ab"),
    (:kind(["alarm"]), "ac"),
    (:kind(["smoke", "alarm"]), "a"),
    (:thing("d"), "d"),
  ]
  for (topic, ids) in cases { expect followed_ids(Topics { list: [topic] }) == ids }
}

test "topics add up, and are removed one at a time" {
  var topics = Topics()
  expect followed_ids(topics) == ""
  topics.add(:room(["kitchen"]))
  topics.add(:room(["kitchen"]))
  topics.add(:kind(["alarm"]))
  expect followed_ids(topics) == "abc"

  topics.remove(:room(["kitchen"]))
  expect followed_ids(topics) == "ac"
  expect topics.remove(:thing("a")) fails :missing
}

test "a listener has a limited number of topics" {
  var topics = Topics()
  for i in 0..max_topics { topics.add(:thing("{i}")) }

  topics.add(:thing("0"))
  expect topics.add(:all) fails :full
}

test "a listener can follow 30 kinds of alarm, and as many of any other noun" {
  var topics = Topics()
  nouns: List<words.Word> = ["alarm", "sensor", "lamp"]
  for noun in nouns {
    for i in 0..30 { topics.add(:kind(["type{i}", noun])) }
    expect topics.add(:kind(["smoke", noun])) fails :full
    topics.add(:kind(["type0", noun]))
  }

  topics.add(:room(["hall"]))
  topics.remove(:kind(["type0", "alarm"]))
  topics.add(:kind(["smoke", "alarm"]))
}
