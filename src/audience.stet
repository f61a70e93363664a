// The listeners who are connected, what each one follows, and the updates that each has yet to be
// sent. Only a listener's own task writes to its socket, so a slow device delays nobody else.
import shared_state { Queue, SharedState, Table, Tx, Visitor }
import tasks
import ./rejection { Rejection }
import ./things { Thing }
import ./topics { Topic, Topics }
import ./updates { Event, Update }

const max_listeners = 100
const news_arrived = tasks.Notify.new()

pub shared port Shared = SharedState<Audience>

pub type ListenerId = distinct Int

data Listener { topics: Topics = Topics(), inbox: Queue<Update> = Queue() }

pub type Audience { listeners: Table<ListenerId, Listener> = Table(), last_id: Int = 0 }

fn Audience.visit_tables(edit self, edit visitor: Visitor) {
  @listeners.visit_with_rows(edit visitor, Listener.visit_tables)
}

fn Listener.visit_tables(edit self, edit visitor: Visitor) { @inbox.visit(edit visitor) }

pub fn new() -> SharedState<Audience> { shared_state.new(Audience {}, Audience.visit_tables) }

// Every connection gets an id, but it only takes a listener's place once it follows something.
pub fn Audience.new_id(edit self) -> ListenerId {
  @last_id += 1
  ListenerId(@last_id)
}

pub fn Audience.follow(edit self, id: ListenerId, topic: Topic) {
  if @listeners.size() >= max_listeners and not @listeners.has(id) { fail Rejection.full }
  @listeners.get_or_insert(id, Listener {}).topics.add(topic)
}

pub fn Audience.unfollow(edit self, id: ListenerId, topic: Topic) {
  edit listener = @listeners.get_to_edit(id) else fail Rejection.missing
  listener.topics.remove(topic)
}

pub fn Audience.followed_by(self, id: ListenerId, things: [Thing]) -> List<Thing> {
  listener = @listeners.get(id) else return []
  listener.topics.followed(things)
}

pub fn Audience.leave(edit self, id: ListenerId) { @listeners.remove(id) }

// `things` is the whole household.
pub fn Audience.publish(edit self, edit tx: Tx, event: Frozen<Event>, things: [Thing]) {
  for id in @listeners.keys() {
    update = updates.for_listener(@listeners.at(id).topics, event, things) else continue
    @listeners.at_to_edit(id).inbox.push_back(update)
    tx.wake_all(news_for(id))
  }
}

pub fn news_for(id: ListenerId) -> tasks.Notify { news_arrived.derive(Int(id)) }

pub fn Audience.has_news(self, id: ListenerId) -> Bool {
  @listeners.get(id) is some(listener) and not listener.inbox.is_empty()
}

pub fn Audience.take_news(edit self, id: ListenerId) -> Update? {
  edit listener = @listeners.get_to_edit(id) else return none
  listener.inbox.pop_front()
}
