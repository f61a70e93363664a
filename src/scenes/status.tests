// What a STATUS answer has, and where it comes among the updates.
import tasks
import server/scenarios { send_sigterm, start, wait }
import ./harness {
  Client, chatter, expect_each_heard, heard, is_chatter, nothing_to_report, padding, send, send_all,
  send_at_once, with_server,
}

with scenarios

// Adds that many meters, in rooms that sort by their numbers, and gives each one eight states.
fn install_meters(count: Size, ending: Str) {
  for at in 0..count {
    send_all("appliance", ["THING {at} meter, room {at.zero_pad(3)}"])
    send_at_once(List.filled_by(8, n => "STATE {at} n{n}: reads {8 * at + n}{ending}"))
  }
}

fn meter_sentences(count: Size) -> List<Text> {
  List.filled_by(8 * count, at => {
    "SAY {if at % 8 == 0 { "The room {(at / 8).zero_pad(3)} meter" } else { "It" }} reads {at}."
  })
}

test "STATUS says how the followed things stand, in order, as ordinary updates" {
  with_server(() => {
    send_all("speaker", ["FOLLOW all"])
    send_all("appliance", [
      "THING a lamp, kitchen",
      "THING b lamp, hall",
      "THING c oven, kitchen",
      "STATE c temp: is at 180 degrees",
      "STATE c door: is closed",
      "STATE a power: is on",
      "STATE b power: is off",
    ])
    expect heard("speaker").lines().size == 4

    send_all("new", ["FOLLOW all"])
    expect send("new", "STATUS all").lines() == [
      "SAY The hall lamp is off.",
      "SAY The kitchen lamp is on.",
      "SAY The oven is closed.",
      "SAY It is at 180 degrees.",
      "OK",
    ]
    expect send("new", "FULL") == "SAY The kitchen oven is at 180 degrees.\nOK"
    expect send("new", "STATUS room hall") == "SAY The hall lamp is off.\nOK"
    expect send("new", "STATUS room hall") == "SAY It is off.\nOK"

    send_all("cook", ["FOLLOW room kitchen"])
    expect send("cook", "STATUS kind lamp") == "SAY The lamp is on.\nOK"
    expect send("cook", "STATUS room hall") == nothing_to_report
    expect send("cook", "STATUS thing a") == "SAY The lamp is on.\nOK"
    expect heard("speaker") == ""
  })
}

test "STATUS orders rooms, ids and names by their bytes" {
  with_server(() => {
    send_all("appliance", [
      "THING a9 fan, hall",
      "THING a10 lamp, hall",
      "THING Z radio, hall",
      "THING A heater, hall 2",
      "THING B oven, hall's end",
      "THING C kettle, étage",
    ])
    for id in ["C", "B", "A", "a9", "a10", "Z"] { send_all("appliance", ["STATE {id} n9: is on"]) }
    send_all("appliance", ["STATE Z n10: is loud", "STATE Z 2: is tuned"])
    send_all("speaker", ["FOLLOW all"])
    expect send("speaker", "STATUS all").replace("SAY ", "").lines().join(" ")
      == "The radio is tuned. It is loud. It is on. The lamp is on. The fan is on. "
        + "The heater is on. The oven is on. The kettle is on. OK"
  })
}

test "STATUS has nothing to say of states that were forgotten, or from before a restart" {
  with_server(() => {
    send_all("speaker", ["FOLLOW all"])
    expect_each_heard([
      ("THING h heater, hall", ""),
      ("STATE h power: is on", "The heater is on."),
      ("THING h heater, hall", ""),
      ("STATE h power: is on", ""),
      ("THING h heater, study", ""),
    ])
    expect send("speaker", "STATUS all") == nothing_to_report
    expect_each_heard([("STATE h power: is on", "The heater is on."), ("CLEAR h power", "")])
    expect send("appliance", "CLEAR h power") == "ERR missing"
    expect_each_heard([("STATE h power: is on", "It is on.")])

    send_sigterm()
    start([])
    send_all("after", ["FOLLOW all"])
    expect send("after", "STATUS all") == nothing_to_report
  })
}

test "asking doesn't make a connection a listener, even when every place is taken" {
  with_server(() => {
    send_all("appliance", ["THING h heater, hall", "STATE h power: is on"])
    expect send("stranger", "STATUS all") == nothing_to_report
    for at in 0..100 { send_all("speaker {at}", ["FOLLOW room attic"]) }

    send_all("appliance", ["STATE h power: is off"])
    expect send("stranger", "STATUS all") == nothing_to_report
  })
}

test "an answer may be longer than a listener's queue, and a spared report still accepts an appliance" {
  with_server(() => {
    install_meters(200, "")
    send_all("speaker", ["FOLLOW all"])
    expect send("speaker", "STATUS all") == "{meter_sentences(200).join("\n")}\nOK"

    send_all("sensor", ["STATE 0 n0: reads 0"])
    wait(65s)
    send_all("sensor", ["STATE 199 n7: reads 1599"])
    expect heard("speaker") == ""
  })
}

test "a slow device gets how things stood when it asked, and delays nobody" {
  with_server(() => {
    install_meters(20, padding)
    send_all("appliance", ["THING k kettle, kitchen"])
    send_all("speaker", ["FOLLOW thing 19"])
    var slow = Client()
    slow.write("FOLLOW all\nSTATUS all\n")
    wait(1s)

    // The last meter's states are waiting for the slow device, so only the change is queued for it.
    expect_each_heard([
      ("STATE 19 n7: reads 159{padding}", "The meter reads 159{padding}."),
      ("STATE 19 n6: reads less", "It reads less."),
      ("CLEAR 19 n5", ""),
      ("REMOVE 18", ""),
      ("THING 17 clock, attic", ""),
    ])
    expect slow.lines(200).map(line => line.replace(padding, ""))
      == ["OK"] + meter_sentences(20) + ["OK", "SAY It reads less."]
  })
}

test "later updates can't push out an answer, or the updates that were queued before it" {
  with_server(() => {
    var slow = Client()
    slow.write("FOLLOW all\n")
    send_all("appliance", ["THING s smoke alarm, hall", "THING k kettle, kitchen"])

    // The request is read when the round that's stuck ends, and by then the alarm is far behind.
    chatter("k", 100)
    slow.write("STATUS all\n")
    chatter("k", 200)
    send_all("appliance", ["STATE s smoke: is quiet", "STATE s smoke: is sounding"])
    expect slow.lines(150).size == 150
    send_all("appliance", ["STATE s smoke: is hushed"])
    chatter("k", 1_001)

    expect slow.lines(2_000).filter(line => not is_chatter(line)) == [
      "SAY The smoke alarm is quiet.",
      "SAY It is sounding.",
      "SAY It is sounding.",
      "OK",
      "SAY You missed 2 updates.",
    ]
  })
}

test "whatever order reports and questions come in, no listener hears a reading go back" {
  with_server(() => {
    send_all("appliance", ["THING m meter, hall", "STATE m count: reads 0"])
    for device in ["one", "two"] { send_all(device, ["FOLLOW all"]) }
    reports = [1, 1, 2, 3, 3].map(reading => "STATE m count: reads {reading}").join("\n")
    requests = [
      ("appliance", reports),
      ("one", "STATUS all\nSTATUS thing m"),
      ("two", "STATUS room hall\nFULL"),
    ]
    replies =
      simulate(only: [], () => tasks.map(requests, ((from, request)) => send(from, request)))

    for at in 1..=2 {
      said = "{replies[at]}\n{heard(requests[at].0[..])}".replace(".", "")
      readings = said.words().filter_map(word => word.to_int())
      expect readings.size == 5 and readings.is_sorted()
      expect [1, 2, 3].all(reading => readings.has(reading))
    }
  })
}
