// What a listener follows. A topic also takes in the things that are added later.
import ./rejection { Rejection }
import ./things { Id, Kind, Thing }
import ./words { Phrase }

const max_topics = 100

pub type Topic = all | room(Phrase) | kind(Kind) | thing(Id)

fn Topic.covers(self, thing: Thing) -> Bool {
  match self {
    :all => true
    :room(room) => thing.room == room
    :kind(kind) => thing.is_a(kind)
    :thing(id) => thing.id == id
  }
}

pub type Topics { topics: List<Topic> = [] }

pub fn Topics.new() -> Topics { Topics {} }

pub fn Topics.add(edit self, topic: Topic) {
  if @topics.has(topic) { return }
  if @topics.size >= max_topics { fail Rejection.full }
  @topics.push(topic)
}

pub fn Topics.remove(edit self, topic: Topic) {
  _ = @topics.remove(@topics.find(topic) else fail Rejection.missing)
}

pub fn Topics.covers(self, thing: Thing) -> Bool { @topics.any(topic => topic.covers(thing)) }

pub fn Topics.followed(self, things: [Frozen<Thing>]) -> List<Frozen<Thing>> {
  things.filter(thing => @covers(thing))
}
