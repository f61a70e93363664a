// The listeners who are connected, what each one follows, and the updates that each has yet to be
// sent. Only a listener's own task writes to its socket, so a slow device delays nobody else.
import shared_state { SharedState, Table, Tx, Visitor }
import tasks
import ./household { Household }
import ./inbox { Inbox, News }
import ./rejection { Rejection }
import ./states { Name, Standing, State, States }
import ./things { Id, Thing }
import ./topics { Topic, Topics }
import ./updates { Event, Message, Publication, Update }

const max_listeners = 100
const news_arrived = tasks.Notify.new()

pub shared port Shared = SharedState<Audience>

pub type ListenerId = distinct Int

data Listener { topics: Topics = Topics(), inbox: Inbox = Inbox() }

// What a STATUS is answered from, all as it was at one moment. `earlier` is said first.
pub data Status { earlier: List<News>, followed: List<Frozen<Thing>>, standings: List<Standing> }

// The states are kept here, so that one change can hold a report and queue it.
pub type Audience {
  listeners: Table<ListenerId, Listener> = Table(),
  states: States = States(),
  last_id: Int = 0,
}

fn Audience.visit_tables(edit self, edit visitor: Visitor) {
  claim every id: ListenerId {
    @owed(id) == (old self).owed(id) and @topics(id) == (old self).topics(id)
  }

  @listeners.visit_with_rows(edit visitor, Listener.visit_tables)
  @states.visit_tables(edit visitor)
}

fn Listener.visit_tables(edit self, edit visitor: Visitor) {
  claim @topics == old @topics and @inbox.owed == old @inbox.owed

  @inbox.visit_tables(edit visitor)
}

pub fn new() -> SharedState<Audience> { shared_state.new(Audience {}, Audience.visit_tables) }

// The updates that a connection has neither been given nor been told that it missed.
spec fn Audience.owed(self, id: ListenerId) -> [Update] {
  opaque
  if @listeners.get(id) is some(listener) { listener.inbox.owed } else { [] }
}

spec fn Audience.topics(self, id: ListenerId) -> [Topic] {
  opaque
  if @listeners.get(id) is some(listener) { listener.topics.list } else { [] }
}

spec fn Audience.listener(self, id: ListenerId) -> Listener? {
  opaque
  @listeners.get(id)
}

spec fn Audience.differs_only_at(self, before: Audience, id: ListenerId) -> Bool {
  every other: ListenerId {
    other == id or identical(@listener(other), before.listener(other))
  }
}

// Every connection gets an id, but it only takes a listener's place once it follows something.
pub fn Audience.new_id(edit self) -> ListenerId {
  claim Int(result) == @last_id and @last_id > old @last_id
  claim identical(@listeners, old @listeners)

  @last_id += 1
  ListenerId(@last_id)
}

pub fn Audience.follow(edit self, id: ListenerId, topic: Topic) {
  claim @differs_only_at(old self, id) and @owed(id) == (old self).owed(id)
  spec is_new = not topics.includes((old self).topics(id), topic)
  claim every other: Topic {
    @topics(id).has(other)
      == ((old self).topics(id).has(other) or (succeeds and is_new and other == topic))
  }

  spec has_place = old @listeners.size() < 100 or (old self).listener(id) is not none
  claim succeeds == (has_place and topics.has_capacity((old self).topics(id), topic))

  if @listeners.size() >= max_listeners and not @listeners.has(id) { fail Rejection.full }
  @listeners.get_or_insert(id, Listener {}).topics.add(topic)
}

pub fn Audience.unfollow(edit self, id: ListenerId, topic: Topic) {
  claim @differs_only_at(old self, id) and @owed(id) == (old self).owed(id)
  claim every other: Topic {
    @topics(id).has(other) == ((old self).topics(id).has(other) and not other.is_same(topic))
  }

  claim succeeds == topics.includes((old self).topics(id), topic)

  edit listener = @listeners.get_to_edit(id) else fail Rejection.missing
  listener.topics.remove(topic)
}

pub fn Audience.followed_by(self, id: ListenerId, things: [Frozen<Thing>]) -> List<Frozen<Thing>> {
  claim every thing in things {
    result.has(thing) == (@listener(id) is some(listener) and listener.topics.covers(thing))
  }

  claim every thing in result { things.has(thing) }

  listener = @listeners.get(id) else return []
  listener.topics.followed(things)
}

pub fn Audience.leave(edit self, id: ListenerId) {
  claim @differs_only_at(old self, id) and @listener(id) is none

  if @listeners.has(id) { @states.forget_listener(id) }
  @listeners.remove(id)
}

pub fn Audience.publish(edit self, edit tx: Tx, publication: Publication) {
  // Each listener who follows the subject is owed one more update, and nobody else is.
  claim every id: ListenerId {
    is_offered(publication, (old self).listener(id), @listener(id))
  }

  @offer_to_each(edit tx, @listener_ids(), publication)
}

// Holds a thing's state, and queues it for each follower who hasn't been given it.
pub fn Audience.report(
  edit self,
  edit tx: Tx,
  household: Household,
  id: Id,
  name: Name,
  message: Message,
) {
  // A follower is spared it just when it has been given this very state. Nobody else hears it.
  claim if succeeds and household.thing(id) returns subject {
    @states.get(household, id, name) is some(state)
      and state.message.value == message
      and every listener: ListenerId {
        if (old self).follows(listener, subject)
            and not (old self).has_been_given(
              listener,
              (old self).states.get(household, id, name),
              message,
            ) {
          is_queued(
            Event { subject, message, version: state.version },
            (old self).owed(listener),
            @owed(listener),
          )
        } else {
          @owed(listener) == (old self).owed(listener)
        }
      }
  }

  // Queuing a report counts it as sent to nobody, since it may yet be lost.
  claim @states.differs_only_at(old @states, household, id, name)
  claim if succeeds {
    (was, now) = ((old @states).get(household, id, name), @states.get(household, id, name))
    if was?.message.value == message { now == was } else { now?.sent_to.size == 0 }
  }

  // No change is kept from a follower, whatever it has heard before.
  claim if succeeds
      and household.thing(id) returns subject
      and (old self).states.get(household, id, name)?.message.value != message {
    every listener: ListenerId {
      if (old self).follows(listener, subject) {
        @owed(listener).size == (old self).owed(listener).size + 1
          and @owed(listener).last()?.event.message == message
      }
    }
  }

  claim succeeds
    == (household.edition(id) is not none and (old @states).has_capacity(household, id, name))

  subject = household.thing(id)
  repeated = @states.repeated(household, id, name, message)
  hearers = @hearers(subject, repeated)
  version = repeated?.version else @states.replace(household, id, name, message)

  // Most reports are spared, and comparing the subject with the other things is the slow part.
  if hearers.is_empty() { return }
  @offer_to_each(edit tx, hearers, household.publication(id, message).as_report(version))
}

spec fn Audience.follows(self, id: ListenerId, thing: Thing) -> Bool {
  @listener(id) is some(listener) and listener.topics.covers(thing)
}

// Whether the state has that message, and has been sent to the listener or is waiting for it.
spec fn Audience.has_been_given(self, id: ListenerId, held: State?, message: Message) -> Bool {
  held is some(state)
    and state.message.value == message
    and (state.sent_to.has(id) or inbox.is_among_newest(state.version, @owed(id)))
}

// Whether one update about the event has been put after the others.
spec fn is_queued(event: Event, before: [Update], after: [Update]) -> Bool {
  after.last() is some(update) and after == before + [update] and update.event == event
}

pub fn Audience.clear(edit self, household: Household, id: Id, name: Name) {
  @states.clear(household, id, name)
}

// Returns the subject's followers, apart from any who have been given the state that's repeated.
fn Audience.hearers(self, subject: Thing, repeated: State?) -> List<ListenerId> {
  claim every id: ListenerId { result.has(id) == @would_hear(id, subject, repeated) }
  claim every id in result { result.count_of(id) == 1 }

  ids = @listener_ids()
  var found = List<ListenerId>()
  for at, id in ids {
    invariant every other: ListenerId {
      found.count_of(other)
        == if @would_hear(other, subject, repeated) { ids[..at].count_of(other) } else { 0 }
    }

    if @would_hear(id, subject, repeated) { found.push(id) }
  }

  found
}

fn Audience.would_hear(self, id: ListenerId, subject: Thing, repeated: State?) -> Bool {
  claim never panics
  claim result
    == (@follows(id, subject)
      and not (repeated is some(state) and @has_been_given(id, state, state.message.value)))

  listener = @listeners.get(id) else return false
  if not listener.topics.covers(subject) { return false }
  state = repeated else return true
  not state.sent_to.has(id) and not listener.inbox.is_waiting(state.version)
}

fn Audience.offer_to_each(edit self, edit tx: Tx, ids: [ListenerId], publication: Publication) {
  proved require every id in ids { ids.count_of(id) == 1 }
  claim identical(@states, old @states)
  claim every id: ListenerId {
    if ids.has(id) {
      is_offered(publication, (old self).listener(id), @listener(id))
    } else {
      identical(@listener(id), (old self).listener(id))
    }
  }

  claim every id in ids {
    if (old self).follows(id, publication.event.subject) {
      is_queued(publication.event, (old self).owed(id), @owed(id))
    }
  }

  for at, id in ids {
    invariant every done in ids[..at] {
      if (old self).follows(done, publication.event.subject) {
        is_queued(publication.event, (old self).owed(done), @owed(done))
      }
    }

    invariant every other: ListenerId {
      if ids[..at].has(other) {
        is_offered(publication, (old self).listener(other), @listener(other))
      } else {
        identical(@listener(other), (old self).listener(other))
      }
    }

    @offer(edit tx, id, publication)
  }
}

fn Audience.listener_ids(self) -> List<ListenerId> {
  claim every id: ListenerId { result.has(id) == (@listener(id) is not none) }
  claim every id in result { result.count_of(id) == 1 }

  @listeners.keys()
}

// Whether the listener is now owed this update too, after its others, or nothing more if it doesn't
// follow the subject.
spec fn is_offered(publication: Publication, before: Listener?, after: Listener?) -> Bool {
  opaque
  was = before else return after is none
  now = after else return false
  now.topics == was.topics and match publication.for_listener(was.topics) {
    some(update) => now.inbox.owed == was.inbox.owed + [update]
    none => now.inbox.owed == was.inbox.owed
  }
}

fn Audience.offer(edit self, edit tx: Tx, id: ListenerId, publication: Publication) {
  claim @differs_only_at(old self, id)
  claim is_offered(publication, (old self).listener(id), @listener(id))
  claim if (old self).follows(id, publication.event.subject) {
    is_queued(publication.event, (old self).owed(id), @owed(id))
  }

  update = publication.for_listener(@listeners.at(id).topics) else return
  @listeners.at_to_edit(id).inbox.add(update)
  tx.wake_all(news_for(id))
}

pub fn news_for(id: ListenerId) -> tasks.Notify { news_arrived.derive(Int(id)) }

pub fn Audience.has_news(self, id: ListenerId) -> Bool {
  claim result == (@owed(id).size > 0)

  @listeners.get(id) is some(listener) and listener.inbox.has_news()
}

pub fn Audience.owed_count(self, id: ListenerId) -> Int {
  claim result == @owed(id).size

  @listeners.get(id)?.inbox.owed_count() else 0
}

pub fn Audience.backlog(self) -> Int {
  @listeners.keys().sum(id => @listeners.at(id).inbox.backlog())
}

pub fn Audience.take_news(edit self, id: ListenerId) -> News? {
  claim inbox.is_next(result, (old self).owed(id), @owed(id))
  claim @differs_only_at(old self, id) and @topics(id) == (old self).topics(id)

  // Just the state that this update reports now counts as sent, and to just this listener.
  claim every household: Household {
    every thing: Id {
      every name: Name {
        was = (old @states).get(household, thing, name)
        is_reported = result is some(:update(update))
          and was is some(state)
          and update.event.subject.id == thing
          and update.event.version == state.version
        states.is_marked(was, @states.get(household, thing, name), id, is_reported)
      }
    }
  }

  edit listener = @listeners.get_to_edit(id) else return none
  news = listener.inbox.take_news()
  if news is some(:update(update)) and update.event.version is some(version) {
    @states.mark_sent(update.event.subject.id, version, id)
  }

  news
}

// This empties the listener's inbox. If the earlier updates stayed there, later ones could push
// them out, and the two would then be counted as missed together, on one side of the answer.
pub fn Audience.take_status(
  edit self,
  household: Household,
  id: ListenerId,
  topic: Topic,
) -> Status {
  claim @differs_only_at(old self, id) and @topics(id) == (old self).topics(id)
  claim @owed(id).is_empty()
    and result.earlier.sum(news => news.update_count()) == (old self).owed(id).size

  // It's about just the things that are both followed and asked about, with all of their states.
  claim every thing in household.all() {
    result.followed.has(thing) == (old self).follows(id, thing)
  }

  claim every standing in result.standings {
    result.followed.has(standing.subject)
      and topic.covers(standing.subject)
      and not standing.messages.is_empty()
  }

  claim every thing in result.followed {
    every name: Name {
      if topic.covers(thing) and (old @states).get(household, thing.id, name) is some(state) {
        states.tells(result.standings, thing, state)
      }
    }
  }

  followed = @followed_by(id, household.all())
  subjects = followed.filter(thing => topic.covers(thing))
  in_order = subjects.sorted_by(thing => (thing.room.sound(), thing.id[..]))
  standings = @states.give_standings(household, in_order, id)
  Status { earlier: @take_all_news(id), followed, standings }
}

fn Audience.take_all_news(edit self, id: ListenerId) -> List<News> {
  claim @differs_only_at(old self, id) and @topics(id) == (old self).topics(id)
  claim @owed(id).is_empty() and result.sum(news => news.update_count()) == (old self).owed(id).size

  var taken = List<News>()
  while @take_news(id) is some(news) {
    invariant taken.sum(done => done.update_count()) + @owed(id).size == (old self).owed(id).size

    taken.push(news)
  }

  taken
}
