// What the scenes share. A scene runs the real main on a simulated network, disk and clock, and
// talks to it over connections that it names. Each opens when it's first used, and stays open.
import net
import server/listener
import server/scenarios { write_bytes }
import /src/main

pub const settings: List<Text> = ["--listen", "127.0.0.1:8090"]

pub const nothing_to_report = "SAY There is nothing to report.\nOK"

pub fn with_server(scenario: fn()) { scenarios.run(main.main, settings: settings, scenario) }

// Writes the text, and returns what comes back, which is nothing if the timeout passes first.
fn exchange(connection: Str, text: Str, timeout: Duration) -> Text {
  write_bytes(connection, text, timeout).bytes().utf8_lossy().trim_end()
}

pub fn send(connection: Str, request: Str, timeout: Duration = 5s) -> Text {
  exchange(connection, "{request}\n", timeout)
}

// Returns what has been sent to the connection since it was last read.
pub fn heard(connection: Str, timeout: Duration = 1s) -> Text { exchange(connection, "", timeout) }

pub fn is_closed(connection: Str) -> Bool { write_bytes(connection, "", 1s).is_closed() }

pub fn send_all(connection: Str, requests: [Str]) {
  for request in requests { expect send(connection, request) == "OK" }
}

// Has the appliance send the requests without waiting for each reply.
pub fn send_at_once(requests: [Text]) {
  expect send("appliance", requests.join("\n")).lines() == List.filled(requests.size, "OK")
}

// Has the appliance send each request, and checks the one sentence that the speaker hears, if any.
// The timeouts are short, so that an "it" outlasts many silences.
pub fn expect_each_heard(steps: [(Str, Str)]) {
  for (request, sentence) in steps {
    expect send("appliance", request, timeout: 100ms) == "OK"
    expect heard("speaker", timeout: 100ms)
      == if sentence.is_empty() { "" } else { "SAY {sentence}" }
  }
}

pub fn furnish() {
  send_all("appliance", [
    "THING oven oven, kitchen",
    "THING red lamp, kitchen, red",
    "THING blue lamp, kitchen, blue",
    "THING bed lamp, bedroom, red",
  ])
}

// It makes a message so long that a few dozen fill a listener's socket.
pub const padding = " " + "o".repeat(1_900)

// Has the appliance send that many padded requests at once. `request` is given each one's position.
pub fn flood(count: Size, request: fn(Size) -> Text) {
  send_at_once(List.filled_by(count, at => request(at) + padding))
}

// Floods the thing's followers with "says 0", "says 1" and so on.
pub fn chatter(id: Str, count: Size) { flood(count, at => "EVENT {id} says {at}") }

pub fn is_chatter(line: Str) -> Bool { line.ends_with("{padding}.") }

// Unlike a named connection, this can be read a line at a time, and stays open through a SIGTERM.
pub type Client { socket: net.Conn, connection: listener.Connection }

pub fn Client.new() -> Client {
  socket = net.connect("127.0.0.1", 8090) catch _ { panic("the broker is listening") }
  connection = listener.wrap_outgoing(socket.id(), 1s)
  Client { socket, connection }
}

pub fn Client.write(edit self, text: Str) {
  {
    @connection.send(text)
    @connection.flush()
  } catch _ {
    panic("the broker is reading")
  }
}

// Returns that many lines, or fewer if the broker falls silent or ends the connection.
pub fn Client.lines(edit self, count: Int) -> List<Text> {
  var lines = List<Text>()
  while lines.size < count {
    line = @connection.read_line(4_096) catch _ { break }
    lines.push(line.utf8_lossy())
  }

  lines
}
