// Which reports a listener hears or is spared, and when a state is forgotten.
import tasks
import server/scenarios { power_loss, set_disk_fault, start, wait }
import ./harness {
  Client, chatter, expect_each_heard, heard, is_chatter, nothing_to_report, send, send_all,
  with_server,
}

with scenarios

test "a report is heard when its message changes, and an event every time" {
  with_server(() => {
    send_all("speaker", ["FOLLOW all"])
    expect_each_heard([
      ("THING t thermostat, hall", ""),
      ("STATE t temp: reads 20 degrees", "The thermostat reads 20 degrees."),
      ("STATE t temp: reads 20 degrees", ""),
      ("STATE t temp: reads 20 degrees", ""),
      ("STATE t temp: reads 20.0 degrees", "It reads 20.0 degrees."),
      ("STATE t temp: reads 20 degrees", "It reads 20 degrees."),
      ("EVENT t reads 20 degrees", "It reads 20 degrees."),
      ("EVENT t reads 20 degrees", "It reads 20 degrees."),
      ("STATE t temp: reads 20 degrees", ""),
      ("EVENT t reads 25 degrees", "It reads 25 degrees."),
      ("STATE t temp: reads 20 degrees", ""),
      ("STATE t floor: reads 20 degrees", "It reads 20 degrees."),
    ])
  })
}

test "a spared report leaves 'it', the 30 seconds and FULL alone" {
  with_server(() => {
    send_all("speaker", ["FOLLOW all"])
    expect_each_heard([
      ("THING t thermostat, hall", ""),
      ("THING k kettle, kitchen", ""),
      ("STATE t temp: reads 20 degrees", "The thermostat reads 20 degrees."),
      ("EVENT k has boiled", "The kettle has boiled."),
      ("STATE t temp: reads 20 degrees", ""),
    ])
    expect send("speaker", "FULL") == "SAY The kitchen kettle has boiled.\nOK"

    expect_each_heard([("STATE t temp: reads 21 degrees", "The thermostat reads 21 degrees.")])
    wait(20s)
    expect_each_heard([("STATE t temp: reads 21 degrees", "")])
    wait(15s)
    expect_each_heard([("STATE t temp: reads 22 degrees", "The thermostat reads 22 degrees.")])
  })
}

test "a device that has just connected hears the next report, and the others are spared it" {
  with_server(() => {
    send_all("speaker", ["FOLLOW all"])
    expect_each_heard([
      ("THING s smoke alarm, hall", ""),
      ("STATE s smoke: is sounding", "The smoke alarm is sounding."),
    ])
    send_all("second", ["FOLLOW all"])
    expect heard("second") == ""
    expect_each_heard([("STATE s smoke: is sounding", "")])
    expect heard("second") == "SAY The smoke alarm is sounding."

    send_all("third", ["FOLLOW all"])
    expect send("third", "STATUS all") == "SAY The smoke alarm is sounding.\nOK"
    expect_each_heard([("STATE s smoke: is sounding", "")])
    for device in ["second", "third"] { expect heard(device) == "" }
  })
}

test "a thing has up to eight states" {
  with_server(() => {
    send_all("speaker", ["FOLLOW all"])
    send_all("appliance", ["THING h heater, hall"])
    expect send("appliance", "STATE h is on") == "ERR bad name"
    expect send("appliance", "STATE h Power: is on") == "ERR bad name"
    expect send("appliance", "STATE h power:") == "ERR bad message"
    expect send("appliance", "STATE x power: is on") == "ERR missing"
    expect send("speaker", "STATUS") == "ERR bad topic"

    for n in 1..=8 { send_all("appliance", ["STATE h n{n}: is on"]) }
    expect heard("speaker").lines().size == 8
    expect send("appliance", "STATE h n9: is on") == "ERR full"
    expect send("appliance", "CLEAR h n9") == "ERR missing"
    expect_each_heard([
      ("STATE h n8: is off", "It is off."),
      ("CLEAR h n1", ""),
      ("STATE h n9: is on", "It is on."),
      ("STATE h n2: is on", ""),
    ])
    expect send("appliance", "STATE h n1: is on") == "ERR full"
    expect_each_heard([("THING h heater, study", ""), ("STATE h n1: is on", "The heater is on.")])
  })
}

test "a report that's lost by falling behind wasn't given, but one that's still waiting was" {
  (later_count, is_lost) = each((1_000, true), (999, false))
  with_server(() => {
    send_all("speaker", ["FOLLOW all"])
    send_all("appliance", ["THING s smoke alarm, hall", "THING k kettle, kitchen"])
    chatter("k", 100)
    send_all("appliance", ["STATE s smoke: is sounding", "STATE s smoke: is sounding"])
    chatter("k", later_count)

    lines = heard("speaker").lines().filter(line => not is_chatter(line)).map(line => copy line)
    expect lines[0].starts_with("SAY You missed ")
    expect lines[1..].join("\n") == if is_lost { "" } else { "SAY The smoke alarm is sounding." }
    expect_each_heard([
      ("STATE s smoke: is sounding", if is_lost { "The smoke alarm is sounding." } else { "" }),
    ])
  })
}

test "hearing an old report doesn't count for a later one with the same message" {
  with_server(() => {
    var speaker = Client()
    speaker.write("FOLLOW all\n")
    send_all("appliance", ["THING s smoke alarm, hall", "THING k kettle, kitchen"])

    // The first report is taken while the last is waiting, and then the last is lost.
    chatter("k", 100)
    send_all("appliance", ["STATE s smoke: is sounding", "STATE s smoke: is quiet"])
    chatter("k", 100)
    send_all("appliance", ["STATE s smoke: is sounding"])
    expect speaker.lines(103)[101..] == ["SAY The smoke alarm is sounding.", "SAY It is quiet."]
    chatter("k", 1_000)
    while not speaker.lines(1)[0].starts_with("SAY You missed") {}
    expect speaker.lines(1_000).count(line => is_chatter(line)) == 1_000

    send_all("appliance", ["STATE s smoke: is sounding"])
    expect speaker.lines(2) == ["SAY The smoke alarm is sounding."]
  })
}

test "a state is kept through the same THING, and forgotten by a different one or a REMOVE" {
  (requests, sentence) = each(
    ("THING h heater, hall", ""),
    ("THING h Heater,  Hall", ""),
    ("THING f fan, hall\nREMOVE f", ""),
    ("THING h fan, shed\nTHING h heater, hall", "It is on."),
    ("THING h heater, study", "The heater is on."),
    ("THING h heater, hall, red", "The heater is on."),
    ("REMOVE h\nTHING h heater, hall", "It is on."),
  )
  was_loaded = each(false, true)
  with_server(() => {
    send_all("installer", ["THING h heater, hall"])
    if was_loaded {
      power_loss()
      start([])
    }

    send_all("speaker", ["FOLLOW all"])
    expect_each_heard([("STATE h power: is on", "The heater is on.")])
    send_all("appliance", requests.lines())
    expect_each_heard([("STATE h power: is on", sentence), ("STATE h power: is on", "")])
  })
}

test "a state stays given through an UNFOLLOW, but not through another order of the features" {
  with_server(() => {
    send_all("speaker", ["FOLLOW all"])
    expect_each_heard([
      ("THING h heater, hall, red, tall", ""),
      ("STATE h power: is on", "The heater is on."),
    ])
    send_all("speaker", ["UNFOLLOW all", "FOLLOW all"])
    expect_each_heard([("STATE h power: is on", ""), ("THING h heater, hall, tall, red", "")])
    expect send("speaker", "STATUS all") == nothing_to_report
    expect_each_heard([("STATE h power: is on", "The heater is on.")])
  })
}

test "a THING or a REMOVE that fails keeps the states, and reports go on while the disk is down" {
  (fault, request) =
    (each(scenarios.DiskFault.full, :error), each("THING h heater, study", "REMOVE h"))
  with_server(() => {
    send_all("speaker", ["FOLLOW all"])
    expect_each_heard([("THING h heater, hall", ""), ("STATE h power: is on", "The heater is on.")])
    set_disk_fault(fault)
    expect send("appliance", request) == "ERR down"
    expect_each_heard([("STATE h power: is on", ""), ("STATE h fan: is off", "It is off.")])

    set_disk_fault(:ok)
    wait(40s)
    expect_each_heard([("THING f fan, hall", ""), ("STATE h power: is on", "")])
  })
}

test "while a thing's change is being saved, its states stay, and they're gone once it has been" {
  with_server(() => {
    send_all("speaker", ["FOLLOW all"])
    expect_each_heard([("THING h heater, hall", ""), ("STATE h power: is on", "The heater is on.")])
    set_disk_fault(:slow(2s))
    expect send("installer", "THING h heater, study", timeout: 100ms) == ""
    expect_each_heard([("STATE h power: is on", ""), ("STATE h fan: is on", "It is on.")])

    wait(10s)
    expect heard("installer") == "OK"
    expect_each_heard([("STATE h fan: is on", "The heater is on.")])
  })
}

test "a report that races a new description belongs to the description that it was worded with" {
  with_server(() => {
    send_all("appliance", ["THING h heater, hall", "THING other heater, shed"])
    send_all("speaker", ["FOLLOW all"])
    requests = [("installer", "THING h heater, study"), ("appliance", "STATE h power: is on")]
    simulate(only: [], () => {
      _ = tasks.map(requests, ((from, request)) => send_all(from, [request]))
    })

    send_all("appliance", ["STATE h power: is on"])
    expect heard("speaker") is "SAY The study heater is on."
      | "SAY The hall heater is on.\nSAY The study heater is on."
  })
}

test "CLEAR silently forgets a state that's held, which is then new to everybody" {
  with_server(() => {
    send_all("speaker", ["FOLLOW all"])
    expect_each_heard([
      ("THING h heater, hall", ""),
      ("STATE h power: is on", "The heater is on."),
      ("CLEAR h power", ""),
    ])
    expect send("appliance", "CLEAR h power") == "ERR missing"
    expect send("appliance", "CLEAR x power") == "ERR missing"
    expect_each_heard([("STATE h power: is on", "It is on."), ("THING h heater, study", "")])
    expect send("appliance", "CLEAR h power") == "ERR missing"
  })
}
