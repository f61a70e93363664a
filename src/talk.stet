// Handles one connection: it carries out each request and replies, and sends a listener's updates
// between the replies.
import error
import net
import shared_state
import server/listener
import server/rules
import ./audience { ListenerId, Shared }
import ./conversation { Conversation }
import ./household { database }
import ./protocol { Request }
import ./rejection { Rejection }
import ./things { Id }
import ./updates { Message }

const max_line_size = 2_048

pub const options: listener.Options = listener.Options {
  read_timeout: 30s,
  shutdown_timeout: 4s,
  files_per_connection: 0,
  memory_per_connection: 128 << 10,  // to compare an event's subject with a full household
}

// However the connection ends, even in a panic, its Session is dropped, and that runs the cleanup.
unique type Session { id: ListenerId, conversation: Conversation = Conversation() }
  cleanup leave(id)

fn leave(id: ListenerId) {
  shared_state.change(Shared, (audience, _) => audience.leave(id))
}

pub fn handle_connection(edit connection: listener.Connection) {
  var session = Session { id: shared_state.change(Shared, (audience, _) => audience.new_id()) }
  loop {
    connection.mark_idle()  // A shutdown doesn't wait for a connection that is between requests.
    next_line = connection.read_line_or(
      max_line_size,
      audience.news_for(session.id),
      () => shared_state.read(Shared, audience => audience.has_news(session.id)),
    )

    // The waiting updates go first, since they were worded for what the listener follows now.
    session.send_news(edit connection)
    line = next_line else continue
    reply = {
      session.carry_out(edit connection, protocol.parse(line))
      "OK"
    } catch e {
      match e {
        // The client may be speaking another protocol, so its later lines mustn't run as commands.
        Rejection(:unknown) => return connection.send("{Rejection.unknown.reply()}\n")
        Rejection(reason) => reason.reply()
        error.Error(failure) => {
          Log.line("can't save a change: {failure}")
          "ERR down"
        }
        listener.EndReason(reason) => fail reason
      }
    }

    connection.send("{reply}\n")
  }
}

fn Session.carry_out(edit self, edit connection: listener.Connection, request: Request) {
  match request {
    :thing(thing) => database.change(rules.no_caller(), (household, _) => household.put(thing))
    :remove(id) => database.change(rules.no_caller(), (household, tx) => {
      tx.allow_when_full()
      household.remove(id)
    })
    :event(id, message) => publish(id, message)
    :follow(topic) => {
      shared_state.change(Shared, (audience, _) => audience.follow(@id, topic))
      connection.idle_timeout = forever  // It may only listen. TCP keepalive drops a dead one.
    }
    :unfollow(topic) => shared_state.change(Shared, (audience, _) => audience.unfollow(@id, topic))
    :repeat_in_full => {
      things = database.state().all()
      followed = shared_state.read(Shared, audience => audience.followed_by(@id, things))
      say(edit connection, @conversation.repeat_in_full(followed, Clock.monotonic()))
    }
  }
}

// Nothing here waits, so the household can't change before every listener's update is queued.
fn publish(id: Id, message: Message) {
  publication = database.state().publication(id, message)
  shared_state.change(Shared, (audience, tx) => audience.publish(edit tx, publication))
}

fn Session.send_news(edit self, edit connection: listener.Connection) {
  while shared_state.change(Shared, (audience, _) => audience.take_news(@id)) is some(news) {
    say(edit connection, match news {
      :update(update) => @conversation.tell(update, Clock.monotonic())
      :missed(count) => @conversation.report_missed(count)
    })
  }
}

// A sentence isn't held back, since it was worded for this moment.
fn say(edit connection: listener.Connection, sentence: Str) {
  connection.send("SAY {sentence}\n")
  connection.flush()
}

// The listener calls this whenever a connection ends, unless handle_connection returned normally.
pub fn send_goodbye(socket: net.Conn, reason: listener.EndReason) {
  match reason {
    :full => _ = Net.write(socket, "ERR busy\n")
    :too_long => _ = Net.write(socket, "ERR long\n")
    :draining | :idle | :stopped(_) | :closed | :aborted => {}
  }
}
