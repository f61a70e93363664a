// That updates arrive once and in order, through races and to listeners that are behind.
import tasks
import server/scenarios { wait, write_bytes }
import ./harness {
  Client, chatter, flood, furnish, heard, nothing_to_report, padding, send, send_all, with_server,
}

with scenarios

// Sends a request from a listener that never catches up, since the red lamp's events come faster
// than it reads them. Returns the first 600 lines that it gets, without their padding.
fn send_while_behind(request: Str) -> List<Text> {
  var device = Client(), lines = List<Text>()
  device.write("FOLLOW thing red\n")
  expect device.lines(1) == ["OK"]
  for round in 0..20 {
    flood(60, _ => "EVENT red is on. Look")
    if round == 3 { device.write("{request}\n") }
    lines += device.lines(30)
  }

  lines.map(line => line.replace(padding, ""))
}

test "a thing's last event is heard, even if the thing is removed at once" {
  with_server(() => {
    furnish()
    send_all("speaker", ["FOLLOW all"])
    expect send("appliance", "EVENT oven is unplugged\nREMOVE oven") == "OK\nOK"
    expect heard("speaker") == "SAY The oven is unplugged."
  })
}

test "listeners hear simultaneous events once each, and in the same order" {
  with_server(() => {
    furnish()
    for device in ["one", "two"] { send_all(device, ["FOLLOW all"]) }

    simulate(only: [], () => {
      _ = tasks.map(["oven", "bed", "blue"], id => send_all(id, ["EVENT {id} is on"]))
    })

    first = heard("one")
    expect heard("two") == first
    expect first.lines().sorted()
      == ["SAY The bedroom lamp is on.", "SAY The blue lamp is on.", "SAY The oven is on."]
  })
}

test "an event that races a FOLLOW is worded for what's followed when it's heard" {
  with_server(() => {
    send_all("appliance", ["THING a lamp, hall", "THING b lamp, study"])
    send_all("speaker", ["FOLLOW room hall"])
    requests = [("speaker", "FOLLOW room study"), ("appliance", "EVENT a is on")]
    replies =
      simulate(only: [], () => tasks.map(requests, ((from, request)) => send(from, request)))

    expect replies[1] == "OK"
    expect "{replies[0]}\n{heard("speaker")}".trim() is "SAY The lamp is on.\nOK"
      | "OK\nSAY The hall lamp is on."
  })
}

test "a stalled listener delays nobody, and is told how many updates it missed" {
  with_server(() => {
    furnish()
    send_all("stalled", ["FOLLOW all"])
    send_all("prompt", ["FOLLOW thing bed"])

    total = 1_100
    chatter("oven", total)
    send_all("appliance", ["EVENT bed is on"])
    expect heard("prompt") == "SAY The lamp is on."

    lines = heard("stalled").replace(padding, "").lines().map(line => copy line)
    gap = lines.find_where(line => line.starts_with("SAY You missed")) else panic("no gap")
    resumed = total - 999
    expect lines[0] == "SAY The oven says 0."
    expect lines[1..gap] == List.filled_by(gap - 1, i => "SAY It says {i + 1}.")
    expect lines[gap] == "SAY You missed {resumed - gap} updates."
    expect lines[gap + 1] == "SAY The oven says {resumed}."
    expect lines[gap + 2..]
      == List.filled_by(998, i => "SAY It says {resumed + 1 + i}.")
        + ["SAY The bedroom lamp is on."]
  })
}

test "a listener that stays stalled is disconnected, and isn't left with a silent gap" {
  with_server(() => {
    furnish()
    send_all("stalled", ["FOLLOW all"])
    total = 100
    chatter("oven", total)

    (pause, is_dropped) = each((55s, false), (65s, true))
    wait(pause)
    reply = write_bytes("stalled", "", 1s)
    expect reply.is_closed() == is_dropped
    if not is_dropped {
      expect reply.bytes().utf8_lossy().words().filter_map(word => word.to_int())
        == List.filled_by(total, i => i)
    }
  })
}

test "a listener that can't keep up with a thing can still unfollow it" {
  with_server(() => {
    furnish()
    expect send_while_behind("UNFOLLOW thing red").last() == "OK"
  })
}

test "each request of a listener that's behind is answered, and a FOLLOW rewords what comes after" {
  (request, answer, later) = each(
    ("FULL", "SAY The red kitchen lamp is on. Look.\nOK", "lamp"),
    ("FOLLOW room kitchen", "OK", "red lamp"),
    ("UNFOLLOW all", "ERR missing", "lamp"),
    ("STATUS all", nothing_to_report, "lamp"),
    ("STATE oven power: is on", "OK", "lamp"),
    ("CLEAR oven power", "ERR missing", "lamp"),
    ("THING fan fan, hall", "OK", "lamp"),
    ("REMOVE oven", "OK", "lamp"),
    ("EVENT oven is on", "OK", "lamp"),
  )
  with_server(() => {
    furnish()
    lines = send_while_behind(request)
    expect lines.size == 600
    expect lines.chunks_by(line => line[..]).map(same => same[0]).join("\n")
      == "SAY The lamp is on. Look.\n{answer}\nSAY The {later} is on. Look."
  })
}
