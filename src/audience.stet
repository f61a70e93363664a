// The listeners who are connected, what each one follows, and the updates that each has yet to be
// sent. Only a listener's own task writes to its socket, so a slow device delays nobody else.
import shared_state { SharedState, Table, Tx, Visitor }
import tasks
import ./inbox { Inbox, News }
import ./rejection { Rejection }
import ./things { Thing }
import ./topics { Topic, Topics }
import ./updates { Publication }

const max_listeners = 100
const news_arrived = tasks.Notify.new()

pub shared port Shared = SharedState<Audience>

pub type ListenerId = distinct Int

data Listener { topics: Topics = Topics(), inbox: Inbox = Inbox() }

pub type Audience { listeners: Table<ListenerId, Listener> = Table(), last_id: Int = 0 }

fn Audience.visit_tables(edit self, edit visitor: Visitor) {
  @listeners.visit_with_rows(edit visitor, Listener.visit_tables)
}

fn Listener.visit_tables(edit self, edit visitor: Visitor) { @inbox.visit_tables(edit visitor) }

pub fn new() -> SharedState<Audience> { shared_state.new(Audience {}, Audience.visit_tables) }

// Every connection gets an id, but it only takes a listener's place once it follows something.
pub fn Audience.new_id(edit self) -> ListenerId {
  @last_id += 1
  ListenerId(@last_id)
}

pub fn Audience.follow(edit self, id: ListenerId, topic: Topic) {
  if @listeners.size() >= max_listeners and not @listeners.has(id) { fail Rejection.full }
  @listeners.get_or_insert(id, Listener {}).topics.add(topic)
}

pub fn Audience.unfollow(edit self, id: ListenerId, topic: Topic) {
  edit listener = @listeners.get_to_edit(id) else fail Rejection.missing
  listener.topics.remove(topic)
}

pub fn Audience.followed_by(self, id: ListenerId, things: [Frozen<Thing>]) -> List<Frozen<Thing>> {
  listener = @listeners.get(id) else return []
  listener.topics.followed(things)
}

pub fn Audience.leave(edit self, id: ListenerId) { @listeners.remove(id) }

pub fn Audience.publish(edit self, edit tx: Tx, publication: Publication) {
  for id in @listeners.keys() {
    update = publication.for_listener(@listeners.at(id).topics) else continue
    @listeners.at_to_edit(id).inbox.add(update)
    tx.wake_all(news_for(id))
  }
}

pub fn news_for(id: ListenerId) -> tasks.Notify { news_arrived.derive(Int(id)) }

pub fn Audience.has_news(self, id: ListenerId) -> Bool {
  @listeners.get(id) is some(listener) and listener.inbox.has_news()
}

pub fn Audience.take_news(edit self, id: ListenerId) -> News? {
  edit listener = @listeners.get_to_edit(id) else return none
  listener.inbox.take_news()
}
