// What the scripts use to start the built broker and talk to it. They run in an empty folder, with
// the program's path in PROGRAM and a free port in PORT.
import exec
import net
import settings
import server/listener

pub type Client { socket: net.Conn, pub connection: listener.Connection }

pub fn Client.new(port: net.Port) -> Client {
  socket = net.connect("127.0.0.1", port)
  connection = listener.wrap_outgoing(socket.id(), 60s)
  Client { socket, connection }
}

pub fn Client.next_line(edit self) -> Text { @connection.read_line(8_192).utf8_lossy() }

pub fn Client.await_line(edit self, wanted: Str) {
  line = @next_line()
  if line != wanted { panic("expected {wanted}, but got {line}") }
}

pub fn Client.request(edit self, line: Str) {
  @connection.send("{line}\n")
  @await_line("OK")
}

// Has the broker end the connection, and waits for that, so that its listener's place is free.
pub fn Client.leave(edit self) {
  @connection.send("BYE\n")
  while @next_line() != "ERR unknown" {}
}

pub fn timed<E>(name: Str, work: fn() fails E) fails E {
  began = Clock.monotonic()
  work()
  Console.print("{name}: {Clock.monotonic() - began}")
}

pub fn with_broker<E>(work: fn(net.Port) fails E) {
  program = Env.get("PROGRAM") else panic("PROGRAM isn't set")
  port = settings.port("PORT") else panic("PORT isn't set")
  command = exec.any_program(program, ["--listen", "127.0.0.1:{port}"])
  :started(server) = exec.start(command, exec.Start { output: :pipe, error: :inherit })
    else panic("the broker didn't start")
  if Exec.stream(server, :output)?.next() is none { panic("the broker didn't start") }

  work(port)
  if exec.stop(server, :term, 10s) is not :exited(0) { panic("the broker didn't stop cleanly") }
}
