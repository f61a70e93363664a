// These tests run the real main on a simulated network, disk and clock.
import tasks
import server/scenarios { checkpoint, power_loss, send_sigterm, set_disk_fault, start, write_bytes }

with scenarios

fn with_server(scenario: fn()) {
  scenarios.run(main, settings: ["--listen", "127.0.0.1:8090"], scenario)
}

// Sends a request on the named connection, which stays open, and returns what comes back.
fn send(connection: Str, request: Str) -> Text {
  write_bytes(connection, "{request}\n", 5s).bytes().utf8_lossy().trim_end()
}

test "a malformed request is rejected, and the connection carries on" {
  with_server(() => {
    expect send("appliance", "THING a lamp") == "ERR bad room"
    expect send("appliance", "THING a lamp, hall") == "OK"
  })
}

test "a line that isn't a command, or is too long, closes the connection" {
  with_server(() => {
    stranger = write_bytes("stranger", "HELLO\nTHING a lamp, hall\n", 1s)
    expect stranger.bytes() == "ERR unknown\n" and stranger.is_closed()

    rambler = write_bytes("rambler", "THING {"a".repeat(3_000)}\n", 1s)
    expect rambler.bytes() == "ERR long\n" and rambler.is_closed()
  })
}

test "a thing that can't be saved isn't confirmed" {
  with_server(() => {
    set_disk_fault(:full)
    expect send("appliance", "THING a lamp, hall") == "ERR down"
    set_disk_fault(:ok)
    expect send("appliance", "THING a lamp, hall") == "OK"
  })
}

test "of two confusable things that arrive at once, only one is accepted" {
  with_server(() => {
    replies =
      simulate(only: [], () => tasks.map(["a", "b"], id => send(id, "THING {id} lamp, hall")))
    expect replies == ["OK", "ERR confusable a"] or replies == ["ERR confusable b", "OK"]
  })
}

test "whatever fails, a confirmed thing or removal is kept" {
  with_server(() => {
    expect send("before", "THING old fan, hall") == "OK"
    (added, removed) = simulate(() => {
      (send("adder", "THING new lamp, hall"), send("remover", "REMOVE old"))
    })

    power_loss()
    start([])
    if added == "OK" {
      expect send("after", "THING twin lamp, hall") == "ERR confusable new"
    }

    if removed == "OK" { expect send("after", "REMOVE old") == "ERR missing" }
  })
}

test "a shutdown doesn't wait for an idle client" {
  with_server(() => {
    expect send("appliance", "THING a lamp, hall") == "OK"
    since = checkpoint()
    send_sigterm()
    expect since.exit_codes() == [0]
    expect checkpoint().at - since.at < 1000
  })
}
