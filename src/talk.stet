// Handles one connection: it carries out each request and replies, and sends a listener's updates
// between the replies.
import error
import net
import shared_state
import tasks
import server/listener
import server/rules
import ./audience { ListenerId, Shared, Status }
import ./conversation { Conversation }
import ./household { database }
import ./inbox { News }
import ./protocol { Request }
import ./rejection { Rejection }
import ./states { Name }
import ./things { Id, Thing }
import ./topics { Topic }
import ./updates { Message }

const max_line_size = 2_048

pub const options: listener.Options = listener.Options {
  read_timeout: 30s,
  shutdown_delay: 500ms,  // for the queued updates, since the drain doesn't wait for a listener
  shutdown_timeout: 4s,
  files_per_connection: 0,
  memory_per_connection: 128 << 10,  // to compare an event's subject with a full household
}

// However the connection ends, even in a panic, its Session is dropped, and that runs the cleanup.
unique type Session {
  id: ListenerId,
  conversation: Conversation = Conversation(),
  seen_backlog: Int = 0,
} cleanup leave(id)

fn leave(id: ListenerId) {
  shared_state.change(Shared, (audience, _) => audience.leave(id))
}

pub fn handle_connection(edit connection: listener.Connection) {
  // A sentence that went round the conversation would leave "it" pointing at the one before.
  claim never uses say except [Session.send_news, Session.send_status, Session.repeat_in_full]
  claim never uses Conversation.tell except [Session.send_news, Session.send_status]
  claim never uses audience.Audience.take_news except [Session.send_news, Session.send_status]

  // A stream of requests can't keep the updates waiting.
  claim before listener.Connection.read_line_or(_, _, _, _) {
    Session.send_news called
      and after listener.Connection.read_line_or(_, _, _, _) returned _ { Session.send_news called }
  }

  var session = Session { id: shared_state.change(Shared, (audience, _) => audience.new_id()) }
  loop {
    session.send_news(edit connection)
    connection.mark_idle()  // A shutdown doesn't wait for a connection that is between requests.
    next_line = connection.read_line_or(
      max_line_size,
      audience.news_for(session.id),
      () => shared_state.read(Shared, audience => audience.has_news(session.id)),
    )

    line = next_line else continue
    reply = {
      session.carry_out(edit connection, protocol.parse(line))
      "OK"
    } catch e {
      match e {
        // The client may be speaking another protocol, so its later lines mustn't run as commands.
        Rejection(:unknown) => return connection.send("{Rejection.unknown.reply()}\n")
        Rejection(reason) => reason.reply()
        error.Error(failure) => {
          Log.line("can't save a change: {failure}")
          "ERR down"
        }
        listener.EndReason(reason) => fail reason
      }
    }

    connection.send("{reply}\n")
  }
}

fn Session.carry_out(edit self, edit connection: listener.Connection, request: Request) {
  // The updates that were worded for the old topics are said before the OK.
  claim if succeeds {
    (after audience.Audience.follow(_, _, _) returned _ { Session.send_news called })
      and (after audience.Audience.unfollow(_, _, _) returned _ { Session.send_news called })
  }

  // An appliance that has been accepted is never disconnected for being quiet.
  claim if has_no_deadline(old connection)
      or (succeeds and request is :thing(_) | :event(_, _) | :state(_, _, _)) {
    has_no_deadline(connection)
  }

  match request {
    :thing(thing) => {
      database.change(rules.no_caller(), (household, _) => household.put(thing))
      allow_any_silence(edit connection)
    }
    :remove(id) => database.change(rules.no_caller(), (household, tx) => {
      tx.allow_when_full()
      household.remove(id)
    })
    :event(id, message) => {
      @let_listeners_catch_up()
      publish(id, message)
      allow_any_silence(edit connection)
    }
    :state(id, name, message) => {
      @let_listeners_catch_up()
      report(id, name, message)
      allow_any_silence(edit connection)
    }
    :clear(id, name) => {
      household = database.state()
      shared_state.change(Shared, (audience, _) => audience.clear(household, id, name))
    }
    :follow(topic) => {
      shared_state.change(Shared, (audience, _) => audience.follow(@id, topic))
      connection.idle_timeout = forever  // It may only listen. TCP keepalive drops a dead one.
      @send_news(edit connection)
    }
    :unfollow(topic) => {
      shared_state.change(Shared, (audience, _) => audience.unfollow(@id, topic))
      @send_news(edit connection)
    }
    :status(topic) => @send_status(edit connection, topic)
    :repeat_in_full => @repeat_in_full(edit connection)
  }
}

// A listener only gets a few dozen writes in each turn, and busy appliances can keep it from its
// next. So they pause while a backlog is changing. A stalled listener's soon stops, once it's full.
fn Session.let_listeners_catch_up(edit self) {
  loop {
    backlog = shared_state.read(Shared, audience => audience.backlog())
    if backlog == @seen_backlog { return }
    @seen_backlog = backlog
    _ = tasks.sleep(1ms)  // With 0s, the appliances could still run ahead of the listener.
  }
}

// A smoke alarm is quiet for months. TCP keepalive drops a dead one.
fn allow_any_silence(edit connection: listener.Connection) {
  connection.idle_timeout = forever
  connection.read_timeout = forever
}

spec fn has_no_deadline(connection: listener.Connection) -> Bool {
  connection.idle_timeout == forever and connection.read_timeout == forever
}

fn Session.repeat_in_full(edit self, edit connection: listener.Connection) {
  claim before say(_, sentence) {
    last Conversation.repeat_in_full returned worded and sentence == worded
  }

  claim if succeeds {
    say.calls.size == 1 and Conversation.repeat_in_full.calls.size == 1
  }

  things = database.state().all()
  followed = shared_state.read(Shared, audience => audience.followed_by(@id, things))
  say(edit connection, @conversation.repeat_in_full(followed, Clock.monotonic()))
}

// Nothing here waits, so the household can't change before every listener's update is queued.
fn publish(id: Id, message: Message) {
  // An event is only confirmed once it has been offered to the listeners, with its own message.
  claim if succeeds { audience.Audience.publish called }
  claim before household.Household.publication(_, subject, text) {
    subject == id and text == message
  }

  // A shutdown closes the idle listeners first, so there may be nobody left to hear it.
  if listener.is_stopping() { fail Rejection.stopping }
  publication = database.state().publication(id, message)
  shared_state.change(Shared, (audience, tx) => audience.publish(edit tx, publication))
}

// As in `publish`, nothing here waits.
fn report(id: Id, name: Name, message: Message) {
  claim if succeeds { audience.Audience.report called }
  claim before audience.Audience.report(_, _, _, subject, aspect, text) {
    subject == id and aspect == name and text == message
  }

  if listener.is_stopping() { fail Rejection.stopping }
  household = database.state()
  shared_state.change(Shared, (audience, tx) => {
    audience.report(edit tx, household, id, name, message)
  })
}

// Sends what's owed now. Later updates wait for the next call, or a listener that never catches up
// would never have a request read.
fn Session.send_news(edit self, edit connection: listener.Connection) {
  // Each piece of news is said once before the next is taken, until all that was owed is said.
  claim before take_news(id) { id == old @id and say.calls.size == take_news.calls.size }
  claim if succeeds {
    say.calls.size == take_news.calls.size
      and last owed_count returned owed
      and take_news.calls.sum(call => call.result?.update_count() else 0) >= owed
  }

  claim before take_news(_) {
    last owed_count returned owed and take_news.calls.size < owed
  }

  claim before say(_, sentence) {
    (last take_news returned :update(update)
        and last Conversation.tell(_, told, _) returned worded
        and told == update
        and sentence == worded)
      or (last take_news returned :missed(count)
        and last Conversation.report_missed(_, reported) returned remark
        and reported == count
        and sentence == remark)
  }

  var left = owed_count(@id)
  while left > 0 {
    news = take_news(@id)
    left -= news.update_count()
    @say_news(edit connection, news)
  }
}

fn Session.say_news(edit self, edit connection: listener.Connection, news: News) {
  say(edit connection, match news {
    :update(update) => @conversation.tell(update, Clock.monotonic())
    :missed(count) => @conversation.report_missed(count)
  })
}

// The answer isn't queued, so none of it can be lost. Later updates wait in the inbox meanwhile.
fn Session.send_status(edit self, edit connection: listener.Connection, topic: Topic) {
  claim before take_status(id, asked) { id == old @id and asked == topic }

  // Nothing is left out, however long the answer is.
  claim if succeeds {
    last take_status returned status
      and say.calls.size
        == status.earlier.size
          + if status.standings.is_empty() {
            1
          } else {
            status.standings.sum(standing => standing.messages.size)
          }
  }

  // Each sentence comes from the conversation, so "it" can't point at the wrong one.
  claim before say(_, sentence) {
    (last Conversation.tell returned worded and sentence == worded)
      or (last Conversation.report_missed returned remark and sentence == remark)
      or (last Conversation.report_nothing returned nothing and sentence == nothing)
  }

  status = take_status(@id, topic)
  for at, news in status.earlier {
    invariant say.calls.size == at

    @say_news(edit connection, news)
  }

  if status.standings.is_empty() { say(edit connection, @conversation.report_nothing()) }
  spec said_before = status.earlier.size + if status.standings.is_empty() { 1 } else { 0 }
  for at, standing in status.standings {
    invariant say.calls.size == said_before + status.standings[..at].sum(done => done.messages.size)

    _ = tasks.yield_now()  // Wording a whole household can take seconds.
    for count, update in updates.for_status(standing.subject, standing.messages, status.followed) {
      invariant say.calls.size
        == said_before + status.standings[..at].sum(done => done.messages.size) + count

      @say_news(edit connection, :update(update))
    }
  }
}

fn take_status(id: ListenerId, topic: Topic) -> Status {
  household = database.state()
  shared_state.change(Shared, (audience, _) => audience.take_status(household, id, topic))
}

fn owed_count(id: ListenerId) -> Int {
  shared_state.read(Shared, audience => audience.owed_count(id))
}

fn take_news(id: ListenerId) -> News {
  claim result.update_count() >= 1

  shared_state.change(Shared, (audience, _) => audience.take_news(id))
    else panic("only a listener's own task takes the news that it has counted")
}

// A sentence isn't held back, since it was worded for this moment.
fn say(edit connection: listener.Connection, sentence: Str) {
  claim before listener.Connection.send(_, line) { line == "SAY " + sentence + "\n" }
  claim if succeeds {
    listener.Connection.send.calls.size == 1
      and after listener.Connection.send(_, _) returned _ { listener.Connection.flush returned _ }
  }

  connection.send("SAY {sentence}\n")
  connection.flush()
}

// The listener calls this whenever a connection ends, unless handle_connection returned normally.
pub fn send_goodbye(socket: net.Conn, reason: listener.EndReason) {
  match reason {
    :full => _ = Net.write(socket, "ERR busy\n")
    :too_long => _ = Net.write(socket, "ERR long\n")
    :draining | :idle | :stopped(_) | :closed | :aborted => {}
  }
}
