// The updates that one listener has yet to be sent.
import shared_state { Queue, Visitor }
import ./updates { Update, Version }

const max_waiting_updates = 1_000
const short_backlog = 100
const backlog_step = 16  // fewer than a listener can send in one turn

pub type News = update(Update) | missed(count: Size)

pub fn News.update_count(self) -> Size {
  if self is :missed(count) { count } else { 1 }
}

// `owed` is every update that was added, and that the listener has neither been given nor been told
// that it missed. The first `missed` of them have been dropped, and the rest are waiting.
pub type Inbox {
  waiting: Queue<Update> = Queue(),
  missed: Size = 0,
  pub readonly owed: ProofOnly<List<Update>> = proof_only([]),
}
  claim @missed == max(@owed.size - 1_000, 0)
  claim holds(@waiting, @owed[@missed..])

pub fn Inbox.new() -> Inbox {
  claim result.owed.is_empty()

  Inbox {}
}

pub fn Inbox.visit_tables(edit self, edit visitor: Visitor) {
  claim @owed == old @owed

  @waiting.visit(edit visitor)
}

pub fn Inbox.has_news(self) -> Bool {
  claim result == (@owed.size > 0)

  not @waiting.is_empty()
}

pub fn Inbox.owed_count(self) -> Int {
  claim result == @owed.size

  @missed + @waiting.size()
}

// Returns a rough measure of how many updates are waiting, which is 0 unless there are many.
pub fn Inbox.backlog(self) -> Int { max(@waiting.size() - short_backlog, 0) / backlog_step }

// Returns whether a report of that version is still to be sent. One that was dropped isn't.
pub fn Inbox.is_waiting(self, version: Version) -> Bool {
  claim result == is_among_newest(version, @owed)

  for at in 0..@waiting.size() {
    prove @owed.get(@missed + at) == item(@waiting, at)
    if @waiting.get(at)?.event.version == version { return true }
  }

  false
}

// Whether it's among the updates that are owed and haven't been dropped.
pub spec fn is_among_newest(version: Version, owed: [Update]) -> Bool {
  any at in max(owed.size - 1_000, 0)..owed.size { owed[at].event.version == version }
}

// A listener that's too far behind loses its oldest update, since the newest may be an alarm.
pub fn Inbox.add(edit self, take update: Update) {
  claim @owed == old @owed + [old update]

  if @waiting.size() >= max_waiting_updates {
    _ = pop(edit @waiting, proof_only(@owed[@missed..]))
    @missed += 1
  }

  push(edit @waiting, update, proof_only(@owed[@missed..]))
  @owed = proof_only(@owed + [old update])
}

pub fn Inbox.take_news(edit self) -> News? {
  claim is_next(result, old @owed, @owed)

  if @missed > 0 {
    @owed = proof_only(@owed[@missed..])
    return :missed(replace(edit @missed, 0))
  }

  update = try pop(edit @waiting, @owed)
  @owed = proof_only(@owed[1..])
  :update(update)
}

// Whether the news accounts for exactly the updates that left the front of what's owed. Some are
// only missed if over 1,000 were owed, and then the newest 1,000 are still to come.
pub spec fn is_next(news: News?, before: [Update], after: [Update]) -> Bool {
  match news {
    none => before.is_empty() and after.is_empty()
    some(:update(update)) => before == [update] + after
    some(:missed(count)) => count > 0 and count == before.size - 1_000 and after == before[count..]
  }
}

// A Queue comes with no claims, so these say what it does to the list of its items.
spec fn holds(queue: Queue<Update>, items: [Update]) -> Bool {
  queue.size() == items.size and every at: Int { item(queue, at) == items.get(at) }
}

spec fn item(queue: Queue<Update>, at: Int) -> Update? {
  opaque
  queue.get(at)
}

fn push(edit queue: Queue<Update>, take update: Update, items: ProofOnly<List<Update>>) {
  proved require holds(queue, items)
  claim holds(queue, items + [old update])

  spec size = queue.size()
  prove item(queue, size) is none
  queue.push_back(update)
  prove every at: Int {
    item(queue, at) == if at == size { some(old update) } else { item(old queue, at) }
  }
}

fn pop(edit queue: Queue<Update>, items: ProofOnly<List<Update>>) -> Update? {
  proved require holds(queue, items)
  claim result == items.first()
  claim holds(queue, if items.is_empty() { items } else { items[1..] })

  first = queue.pop_front()

  // Each item moves up one place. A Queue's positions wrap around, hence the +%.
  prove if first is not none {
    every at: Int {
      item(queue, at) == if at == -1 { none } else { item(old queue, at +% 1) }
    }
  }

  first
}
