// What a listener follows. A topic also takes in the things that are added later.
import ./rejection { Rejection }
import ./things { Id, Kind, Thing, noun }
import ./words { Phrase }

const max_topics = 100

// An event looks for each word of these kinds in every thing that has their noun, for each
// listener.
const max_kind_words_per_noun = 60

pub type Topic = all | room(Phrase) | kind(Kind) | thing(Id)

pub fn Topic.covers(self, thing: Thing) -> Bool {
  match self {
    :all => true
    :room(room) => thing.room.parts == room.parts
    :kind(kind) => thing.is_a(kind)
    :thing(id) => thing.id == id
  }
}

// Returns whether they differ at most in having hyphens for spaces.
pub fn Topic.is_same(self, other: Topic) -> Bool {
  claim if self == other { result }

  // Keeping one in place of the other changes nothing that's heard.
  claim if result {
    every thing: Thing { @covers(thing) == other.covers(thing) }
  }

  match self {
    :room(own) => other is :room(room) and room.parts == own.parts
    :kind(own) => other is :kind(kind) and kind.parts == own.parts
    :all | :thing(_) => self == other
  }
}

pub spec fn includes(list: [Topic], topic: Topic) -> Bool {
  any own in list { own.is_same(topic) }
}

fn Topic.words_sharing_noun(self, kind: Kind) -> Size {
  if self is :kind(own) and noun(own) == noun(kind) { own.words.size } else { 0 }
}

pub type Topics { pub readonly list: List<Topic> = [] }
  // With no repeats, one UNFOLLOW undoes any number of FOLLOWs.
  claim every at, topic in @list {
    every earlier in 0..at { not @list[earlier].is_same(topic) }
  }

pub fn Topics.new() -> Topics {
  claim result.list.is_empty()

  Topics {}
}

pub fn Topics.everything() -> Topics {
  claim every thing: Thing { result.covers(thing) }

  Topics { list: [:all] }
}

pub spec fn has_capacity(list: [Topic], topic: Topic) -> Bool {
  includes(list, topic)
    or (list.size < 100
      and if topic is :kind(kind) {
        list.sum(other => other.words_sharing_noun(kind)) + kind.words.size <= 60
      })
}

pub fn Topics.add(edit self, topic: Topic) {
  claim succeeds == has_capacity(old @list, topic)
  claim every other: Topic {
    @list.has(other)
      == ((old @list).has(other)
        or (succeeds and other == topic and not includes(old @list, topic)))
  }

  if @list.any(own => own.is_same(topic)) { return }
  if @list.size >= max_topics { fail Rejection.full }
  if topic is :kind(kind)
      and @list.sum(other => other.words_sharing_noun(kind)) + kind.words.size
        > max_kind_words_per_noun {
    fail Rejection.full
  }

  @list.push(topic)
}

pub fn Topics.remove(edit self, topic: Topic) {
  claim succeeds == includes(old @list, topic)
  claim every other: Topic {
    @list.has(other) == ((old @list).has(other) and not other.is_same(topic))
  }

  _ = @list.remove(@list.find_where(own => own.is_same(topic)) else fail Rejection.missing)
}

pub fn Topics.covers(self, thing: Thing) -> Bool {
  claim result
    == (@list.has(:all)
      or includes(@list, :room(thing.room))
      or @list.has(:thing(thing.id))
      or any topic in @list { topic is :kind(kind) and thing.answers_to(kind) })

  @list.any(topic => topic.covers(thing))
}

pub fn Topics.followed(self, things: [Frozen<Thing>]) -> List<Frozen<Thing>> {
  claim every thing in things { result.has(thing) == @covers(thing) }
  claim every thing in result { things.has(thing) }

  things.filter(thing => @covers(thing))
}
