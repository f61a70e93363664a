// These tests run the real main on a simulated network, disk and clock.
import tasks
import server/rules
import server/scenarios {
  checkpoint, move_clock, power_loss, send_sigterm, set_disk_fault, start, wait, write_bytes, close,
}
import ./helpers { phrase }
import ./scenes/harness {
  Client, chatter, expect_each_heard, flood, furnish, heard, is_chatter, is_closed,
  nothing_to_report, padding, send, send_all, send_at_once, with_server,
}
import ./things { Thing }

with scenarios

test "each listener hears about what it follows, with the description that it needs" {
  with_server(() => {
    furnish()
    send_all("everywhere", ["FOLLOW all", "FOLLOW kind lamp"])
    send_all("kitchen", ["FOLLOW room kitchen"])
    send_all("bedside", ["FOLLOW thing bed"])
    send_all("appliance", ["EVENT red is on", "EVENT bed is off!", "EVENT oven is at 180.50 °C"])

    expect heard("everywhere").lines() == [
      "SAY The red kitchen lamp is on.",
      "SAY The bedroom lamp is off!",
      "SAY The oven is at 180.50 °C.",
    ]
    expect heard("kitchen") == "SAY The red lamp is on.\nSAY The oven is at 180.50 °C."
    expect heard("bedside") == "SAY The lamp is off!"
    expect send("appliance", "EVENT toaster is on") == "ERR missing"
  })
}

test "'it' depends on what that listener was sent last, and when" {
  with_server(() => {
    furnish()
    send_all("everywhere", ["FOLLOW all"])
    send_all("cook", ["FOLLOW thing oven"])
    send_all("appliance", ["EVENT oven is on", "EVENT bed is on"])
    send_all("newcomer", ["FOLLOW all"])
    send_all("appliance", ["EVENT bed is off", "EVENT oven is hot"])
    wait(30s)
    move_clock(-1h)
    send_all("appliance", ["EVENT oven is off"])

    expect heard("everywhere").lines() == [
      "SAY The oven is on.",
      "SAY The bedroom lamp is on.",
      "SAY It is off.",
      "SAY The oven is hot.",
      "SAY The oven is off.",
    ]
    expect heard("cook") == "SAY The oven is on.\nSAY It is hot.\nSAY The oven is off."
    expect heard("newcomer").starts_with("SAY The bedroom lamp is off.\n")
  })
}

test "each listener can ask for its own last update in full" {
  with_server(() => {
    furnish()
    send_all("everywhere", ["FOLLOW all"])
    send_all("bedside", ["FOLLOW thing bed"])
    send_all("appliance", ["EVENT bed is on", "EVENT bed is at 40%", "EVENT oven is on"])
    for device in ["everywhere", "bedside"] { _ = heard(device) }

    expect send("everywhere", "FULL") == "SAY The kitchen oven is on.\nOK"
    expect send("bedside", "FULL") == "SAY The red bedroom lamp is at 40%.\nOK"
    expect send("stranger", "FULL") == "SAY There has been no update yet.\nOK"

    send_all("bedside", ["UNFOLLOW thing bed"])
    expect send("bedside", "FULL") == "SAY The last update is out of date.\nOK"
  })
}

test "a 1,200 watt heater is never called the 200 watt heater" {
  with_server(() => {
    send_all("speaker", ["FOLLOW all"])
    expect send("appliance", "THING a heater, shed, 1,200 watt") == "ERR bad number"
    expect send("appliance", "EVENT a is on") == "ERR missing"

    send_all("appliance", [
      "THING a heater, shed, 1200 watt",
      "THING b heater, shed, 1800 watt",
      "EVENT a is on",
    ])
    expect heard("speaker") == "SAY The 1200 watt heater is on."
  })
}

test "a 2 kw heater in bedroom 3 isn't taken for the one in bedroom 2" {
  with_server(() => {
    send_all("speaker", ["FOLLOW all"])
    send_all("appliance", [
      "THING a heater, bedroom 2, 2 kw",
      "THING b heater, bedroom 3, 2 kw",
      "EVENT a is on",
      "EVENT b is off",
    ])
    expect heard("speaker") == "SAY The bedroom 2 heater is on.\nSAY The bedroom 3 heater is off."
  })
}

test "a phrase with two numbers isn't taken for another with the same ones" {
  with_server(() => {
    send_all("speaker", ["FOLLOW all"])
    expect_each_heard([
      ("THING a valve, garden, zone 1-1", ""),
      ("THING b valve, garden, zone 1-2", ""),
      ("EVENT b is leaking", "The zone 1-2 valve is leaking."),
      ("EVENT a is shut", "The zone 1-1 valve is shut."),
    ])
    expect send("appliance", "THING x valve, garden, zone 1") is "ERR confusable a"
      | "ERR confusable b"

    send_all("porch", ["FOLLOW kind 2-gang 2-way switch"])
    expect_each_heard([
      ("THING c heater, floor 1 bedroom 2", ""),
      ("THING d heater, floor 2 bedroom 1", ""),
      ("EVENT d is on", "The floor 2 bedroom 1 heater is on."),
      ("THING e 2-gang 1-way switch, porch", ""),
      ("EVENT e is on", "The 2-gang 1-way switch is on."),
    ])
    expect heard("porch") == ""
  })
}

test "a number in two words isn't taken for either of them" {
  with_server(() => {
    send_all("speaker", ["FOLLOW all"])
    expect_each_heard([
      ("THING c fan, hall, twenty-inch", ""),
      ("THING d fan, hall, twenty-four-inch", ""),
      ("THING e fan, hall, four-inch", ""),
      ("EVENT c is on", "The twenty-inch fan is on."),
      ("EVENT d is on", "The twenty-four-inch fan is on."),
      ("EVENT e is on", "The four-inch fan is on."),
    ])
    expect send("appliance", "THING f fan, hall, twenty four inch") == "ERR confusable d"
    expect_each_heard([
      ("THING g valve, garden, zone twenty", ""),
      ("THING h valve, garden, zone twenty-one", ""),
      ("EVENT g is shut", "The zone twenty valve is shut."),
    ])
  })
}

test "a number with a letter after it isn't taken for another" {
  with_server(() => {
    send_all("speaker", ["FOLLOW all"])
    send_all("lounge", ["FOLLOW kind 4k tv"])
    expect_each_heard([
      ("THING a charger, garage, 12v input, 24v output", ""),
      ("THING b charger, garage, 24v input, 12v output", ""),
      ("EVENT b has overheated", "The 24v input charger has overheated."),
      ("THING c heater, bedroom 2", ""),
      ("THING d heater, bedroom 3a, 2 kw", ""),
      ("EVENT c is on", "The bedroom 2 heater is on."),
      ("EVENT d is on", "The bedroom 3a heater is on."),
      ("THING t 3d tv, lounge, 4k", ""),
      ("EVENT t is on", "The 3d tv is on."),
    ])
    expect heard("lounge") == "SAY The 3d tv is on."
  })
}

test "FULL and kind topics tell a 12v input from a 24v one" {
  with_server(() => {
    send_all("speaker", ["FOLLOW all"])
    expect_each_heard([
      ("THING a charger, garage, 12v input, 24v output", ""),
      ("EVENT a is on", "The charger is on."),
      ("THING a charger, garage, 24v input, 12v output", ""),
    ])
    expect send("speaker", "FULL") == "SAY The last update is out of date.\nOK"

    send_all("garage", ["FOLLOW kind 24v input charger"])
    expect_each_heard([
      ("REMOVE a", ""),
      ("THING c 12v input charger, garage, 24v output", ""),
      ("EVENT c is on", "The 12v input charger is on."),
    ])
    expect heard("garage") == ""
  })
}

test "an 'and' splits a number, b2 isn't one, and 'non-' is just another word" {
  with_server(() => {
    send_all("speaker", ["FOLLOW all"])
    for (first, second, refused_for) in [
      ("a valve, garden, zone one hundred and one", "b valve, garden, zone one hundred", "a"),
      ("c mixer, hall, input b1, output b2", "d mixer, hall, input b2, output b1", "c"),
      ("e lamp, hall, dimmable", "f lamp, hall, non-dimmable", "e"),
    ] {
      send_all("appliance", ["THING {first}"])
      expect send("appliance", "THING {second}") == "ERR confusable {refused_for}"
    }
  })
}

test "500w rules out 2kw, and 'second' rules out 3d" {
  with_server(() => {
    send_all("speaker", ["FOLLOW all"])
    send_all("study", ["FOLLOW kind 3d printer"])
    expect_each_heard([
      ("THING a charger, garage, 500w input, 2kw output", ""),
      ("THING b charger, garage, 2kw input, 500w output", ""),
      ("EVENT b is on", "The 2kw input charger is on."),
      ("THING p second printer, study, 3d", ""),
      ("EVENT p is on", "The second printer is on."),
    ])
    expect heard("study") == ""
  })
}

test "smoke alarms in the bedroom and the guest bedroom are both heard, even after a restart" {
  (a, b) = ("THING a smoke alarm, bedroom", "THING b smoke alarm, guest bedroom")
  alarms = each([a, b], [b, a])
  with_server(() => {
    send_all("installer", alarms)
    for run in 0..2 {
      send_all("everywhere {run}", ["FOLLOW all"])
      send_all("bedside {run}", ["FOLLOW room bedroom"])
      send_all("appliance {run}", ["EVENT b has detected smoke", "EVENT a is quiet"])
      expect heard("everywhere {run}").lines() == [
        "SAY The guest bedroom smoke alarm has detected smoke.",
        "SAY The bedroom smoke alarm is quiet.",
      ]
      expect send("everywhere {run}", "FULL") == "SAY The bedroom smoke alarm is quiet.\nOK"
      expect heard("bedside {run}") == "SAY The smoke alarm is quiet."
      power_loss()
      start([])
    }
  })
}

test "the hall lamp isn't the one in the upstairs hall" {
  with_server(() => {
    send_all("speaker", ["FOLLOW all"])
    send_all("appliance", [
      "THING a lamp, hall, very tall",
      "THING b lamp, upstairs hall, red",
      "EVENT a is on",
      "EVENT b is on",
    ])
    expect heard("speaker") == "SAY The hall lamp is on.\nSAY The red lamp is on."
  })
}

test "a thing is still refused if its other words make up for its room" {
  (first, second) = each(
    ("lamp, guest bedroom, red", "lamp, bedroom, guest"),
    ("door, bedroom", "bedroom door, guest bedroom"),
    ("fan, study, red", "fan, study"),
  )
  with_server(() => {
    send_all("appliance", ["THING a {first}"])
    expect send("appliance", "THING b {second}") == "ERR confusable a"
  })
}

test "FULL doesn't say 'garage garage door', but does say every number" {
  with_server(() => {
    send_all("speaker", ["FOLLOW all"])
    send_all("appliance", ["THING g garage door, garage, white", "EVENT g is open"])
    expect heard("speaker") == "SAY The garage door is open."
    expect send("speaker", "FULL") == "SAY The white garage door is open.\nOK"

    send_all("appliance", ["THING s 3 way switch, hall, 3", "EVENT s is on"])
    expect heard("speaker") == "SAY The 3 way switch is on."
    expect send("speaker", "FULL") == "SAY The 3 hall 3 way switch is on.\nOK"
  })
}

test "'the garage door' names the garage, so it isn't the door in the back garage" {
  with_server(() => {
    send_all("speaker", ["FOLLOW all"])
    send_all("appliance", [
      "THING g garage door, garage",
      "THING d door, back garage",
      "EVENT g is open",
    ])
    expect heard("speaker") == "SAY The garage door is open."
    expect send("speaker", "FULL") == "SAY The garage door is open.\nOK"

    send_all("appliance", ["EVENT d is open"])
    expect heard("speaker") == "SAY The back garage door is open."
  })
}

test "Ann’s room is Ann's room, and a message keeps its own apostrophe" {
  with_server(() => {
    send_all("everywhere", ["FOLLOW all"])
    send_all("straight", ["FOLLOW room Ann's room"])
    send_all("curly", ["FOLLOW room Ann’s room"])
    send_all("appliance", [
      "THING r radio, Ann’s room",
      "THING k radio, kitchen",
      "EVENT r isn’t on",
    ])
    expect heard("everywhere") == "SAY The ann's room radio isn’t on."
    for device in ["straight", "curly"] { expect heard(device) == "SAY The radio isn’t on." }
    expect send("appliance", "THING q radio, ann's room") == "ERR confusable r"
  })
}

test "İpek's room is ipek's room, even after a restart, and a message keeps its own İ" {
  with_server(() => {
    send_all("installer", ["THING a lamp, İpek's room", "THING b lamp, hall"])
    for run in 0..2 {
      send_all("first {run}", ["FOLLOW all"])
      send_all("second {run}", ["FOLLOW room İPEK'S ROOM"])
      send_all("appliance {run}", ["EVENT a is on for İpek"])
      expect heard("first {run}") == "SAY The ipek's room lamp is on for İpek."
      expect heard("second {run}") == "SAY The lamp is on for İpek."
      expect send("appliance {run}", "THING c lamp, ipek's room") == "ERR confusable a"
      power_loss()
      start([])
    }
  })
}

test "wifi isn't wi-fi, but Straße is strasse" {
  with_server(() => {
    send_all("speaker", ["FOLLOW all"])
    expect_each_heard([
      ("THING a router, hall, wifi", ""),
      ("THING b router, hall, wi-fi", ""),
      ("EVENT a is on", "The wifi router is on."),
      ("THING c lamp, Straße", ""),
    ])
    expect send("appliance", "THING d lamp, strasse") == "ERR confusable c"
    expect_each_heard([("EVENT c is on", "The lamp is on.")])
    expect send("speaker", "FULL") == "SAY The strasse lamp is on.\nOK"
  })
}

test "two things whose phrases run into the same words aren't shortened to them" {
  with_server(() => {
    send_all("speaker", ["FOLLOW all"])
    send_all("appliance", [
      "THING a bar heater, bedroom 2, 3 bar",
      "THING b heater, bedroom 3, bedroom, 2 bar",
      "THING c heater, hall, 2 bar",
      "THING d heater, bedroom 3, red",
      "EVENT a is on",
      "EVENT b is on",
    ])
    expect heard("speaker")
      == "SAY The 3 bar bar heater is on.\nSAY The 2 bar bedroom 3 heater is on."
  })
}

test "a thing is refused if its full description is another's, word for word" {
  with_server(() => {
    send_all("appliance", ["THING a heater, hall, zone 2, kw, zone, 3 kw"])
    expect send("appliance", "THING b heater, hall, zone, 2 kw, zone 3, kw") == "ERR confusable a"
  })
}

test "a Wi-Fi router is said with its hyphen, even after a restart" {
  with_server(() => {
    send_all("speaker", ["FOLLOW all"])
    send_all("appliance", ["THING r Wi-Fi router, hall", "EVENT r is offline", "EVENT r is back"])
    expect heard("speaker") == "SAY The wi-fi router is offline.\nSAY It is back."
    expect send("speaker", "FULL") == "SAY The hall wi-fi router is back.\nOK"

    power_loss()
    start([])
    send_all("later speaker", ["FOLLOW all"])
    send_all("later appliance", ["EVENT r is offline"])
    expect heard("later speaker") == "SAY The wi-fi router is offline."
  })
}

test "an en-suite can be followed, asked about and unfollowed" {
  with_server(() => {
    send_all("first", ["FOLLOW all"])
    send_all("appliance", ["THING a light, en-suite", "THING b light, hall"])
    send_all("second", ["FOLLOW room En-Suite"])
    send_all("appliance", ["STATE a power: is on", "STATE b power: is off"])
    expect heard("first") == "SAY The en-suite light is on.\nSAY The hall light is off."
    expect heard("second") == "SAY The light is on."
    expect send("first", "STATUS room en-suite") == "SAY The en-suite light is on.\nOK"

    send_all("second", ["UNFOLLOW room en-suite"])
    send_all("appliance", ["STATE a power: is off"])
    expect heard("second") == ""
  })
}

test "'wall-mounted' is one word, so it's shorter than 'living room'" {
  with_server(() => {
    send_all("speaker", ["FOLLOW all"])
    send_all("appliance", [
      "THING c heater, living room, wall-mounted",
      "THING d heater, hall, portable",
      "EVENT c is on",
    ])
    expect heard("speaker") == "SAY The wall-mounted heater is on."
    expect send("speaker", "FULL") == "SAY The wall-mounted living room heater is on.\nOK"
    send_all("appliance", ["EVENT d is off"])
    expect heard("speaker") == "SAY The hall heater is off."
  })
}

test "a 4-slice toaster is told from a 2-slice one" {
  with_server(() => {
    send_all("speaker", ["FOLLOW all"])
    send_all("appliance", [
      "THING t toaster, kitchen, 4-slice",
      "THING u toaster, kitchen, 2-slice",
      "EVENT t has finished",
      "EVENT u has finished",
    ])
    expect heard("speaker")
      == "SAY The 4-slice toaster has finished.\nSAY The 2-slice toaster has finished."
  })
}

test "a kind with a hyphen can be followed" {
  with_server(() => {
    send_all("first", ["FOLLOW all"])
    send_all("appliance", ["THING e E-Bike charger, garage", "THING p phone charger, garage"])
    send_all("second", ["FOLLOW kind e-bike charger"])
    send_all("appliance", ["EVENT e has finished", "EVENT p has finished"])
    expect heard("first")
      == "SAY The e-bike charger has finished.\nSAY The phone charger has finished."
    expect heard("second") == "SAY The e-bike charger has finished."
  })
}

test "a misplaced hyphen or another dash gets the reply for its part of the request" {
  with_server(() => {
    for kind in ["-lamp", "switch 3-way", "wi–fi router"] {
      expect send("appliance", "THING x {kind}, hall") == "ERR bad kind"
    }

    expect send("appliance", "THING x lamp, hall-") == "ERR bad room"
    expect send("speaker", "FOLLOW room en-") == "ERR bad room"
    expect send("speaker", "STATUS room en-") == "ERR bad topic"
    for feature in ["wall--mounted", "wall - mounted", "-18", "a-b-c-d-e"] {
      expect send("appliance", "THING x lamp, hall, {feature}") == "ERR bad features"
    }

    expect send("appliance", "EVENT x is on") == "ERR missing"
  })
}

test "a smoke alarm-2 is refused, since no follower of alarms would hear it" {
  with_server(() => {
    expect send("appliance", "THING a smoke alarm-2, hall") == "ERR bad kind"
    expect send("speaker", "FOLLOW kind alarm-2") == "ERR bad kind"
    expect send("speaker", "STATUS kind alarm-2") == "ERR bad topic"
    send_all("appliance", ["THING b co2-meter, hall", "THING c type-2 charger, garage"])
  })
}

// Starts on a household in which an older broker has saved a kind that's now refused.
fn main_with_older_alarm() -> u8 {
  alarm = Thing { id: "a", kind: phrase("smoke alarm-2"), room: phrase("hall"), features: [] }
  {
    with saved_state.Store = database.open_in("data", saved_state.Options {}) {
      database.change(rules.no_caller(), (household, _) => household.put(alarm))
    }
  } catch _ {
    panic("the disk works")
  }

  main()
}

test "a smoke alarm-2 that an older broker saved is still heard" {
  scenarios.run(main_with_older_alarm, settings: harness.settings, () => {
    send_all("speaker", ["FOLLOW all"])
    expect_each_heard([("EVENT a has detected smoke", "The smoke alarm-2 has detected smoke.")])
  })
}

test "no kind topic covers a saved smoke alarm-2, until its number is made a feature" {
  scenarios.run(main_with_older_alarm, settings: harness.settings, () => {
    send_all("speaker", ["FOLLOW all"])
    send_all("bedside", ["FOLLOW kind alarm"])
    expect send("appliance", "THING a smoke alarm-2, hall") == "ERR bad kind"
    expect_each_heard([("EVENT a is sounding", "The smoke alarm-2 is sounding.")])
    expect heard("bedside") == ""

    expect_each_heard([
      ("THING a smoke alarm, hall, number 2", ""),
      ("EVENT a is sounding", "The smoke alarm is sounding."),
    ])
    expect heard("bedside") == "SAY The smoke alarm is sounding."
  })
}

test "a hyphenated word is one of a phrase's six, and its hyphens are among its 40 bytes" {
  with_server(() => {
    for (feature, reply) in [
      ("state-of-the-art", "OK"),
      ("a-b c-d e-f g-h i-j k-l", "OK"),
      ("{"a".repeat(20)}-{"b".repeat(19)}", "OK"),
      ("a-b c-d e-f g-h i-j k-l m-n", "ERR bad features"),
      ("{"a".repeat(20)}-{"b".repeat(20)}", "ERR bad features"),
    ] {
      expect send("appliance", "THING x lamp, hall, {feature}") == reply
    }
  })
}

test "a thing whose hyphens change is said the new way, and its states are forgotten" {
  with_server(() => {
    send_all("speaker", ["FOLLOW all"])
    for kind in ["wi fi router", "wi-fi router", "wi fi router"] {
      send_all("appliance", ["THING r {kind}, hall", "STATE r link: is up"])
      expect heard("speaker") == "SAY The {kind} is up."
    }
  })
}

test "a device that reconnects starts without a pronoun" {
  with_server(() => {
    furnish()
    for _ in 0..2 {
      send_all("speaker", ["FOLLOW all"])
      send_all("appliance", ["EVENT oven is on"])
      expect heard("speaker") == "SAY The oven is on."
      close("speaker")
    }
  })
}

test "descriptions keep up with the household and with what's followed" {
  with_server(() => {
    send_all("speaker", ["FOLLOW room hall", "FOLLOW room study"])
    for (connection, request, said) in [
      ("appliance", "THING a lamp, hall, red", "lamp"),
      ("appliance", "THING b lamp, study", "hall lamp"),
      ("speaker", "UNFOLLOW room study", "lamp"),
      ("appliance", "THING b lamp, hall, blue", "red lamp"),
      ("appliance", "REMOVE b", "lamp"),
    ] {
      send_all(connection, [request])
      wait(40s)
      send_all("appliance", ["EVENT a is on"])
      expect heard("speaker") == "SAY The {said} is on."
    }
  })
}

test "a thing's last event is heard, even if the thing is removed at once" {
  with_server(() => {
    furnish()
    send_all("speaker", ["FOLLOW all"])
    expect send("appliance", "EVENT oven is unplugged\nREMOVE oven") == "OK\nOK"
    expect heard("speaker") == "SAY The oven is unplugged."
  })
}

test "listeners hear simultaneous events once each, and in the same order" {
  with_server(() => {
    furnish()
    for device in ["one", "two"] { send_all(device, ["FOLLOW all"]) }

    simulate(only: [], () => {
      _ = tasks.map(["oven", "bed", "blue"], id => send_all(id, ["EVENT {id} is on"]))
    })

    first = heard("one")
    expect heard("two") == first
    expect first.lines().sorted()
      == ["SAY The bedroom lamp is on.", "SAY The blue lamp is on.", "SAY The oven is on."]
  })
}

test "an event that races a FOLLOW is worded for what's followed when it's heard" {
  with_server(() => {
    send_all("appliance", ["THING a lamp, hall", "THING b lamp, study"])
    send_all("speaker", ["FOLLOW room hall"])
    requests = [("speaker", "FOLLOW room study"), ("appliance", "EVENT a is on")]
    replies =
      simulate(only: [], () => tasks.map(requests, ((from, request)) => send(from, request)))

    expect replies[1] == "OK"
    expect "{replies[0]}\n{heard("speaker")}".trim() is "SAY The lamp is on.\nOK"
      | "OK\nSAY The hall lamp is on."
  })
}

test "a stalled listener delays nobody, and is told how many updates it missed" {
  with_server(() => {
    furnish()
    send_all("stalled", ["FOLLOW all"])
    send_all("prompt", ["FOLLOW thing bed"])

    total = 1_100
    chatter("oven", total)
    send_all("appliance", ["EVENT bed is on"])
    expect heard("prompt") == "SAY The lamp is on."

    lines = heard("stalled").replace(padding, "").lines().map(line => copy line)
    gap = lines.find_where(line => line.starts_with("SAY You missed")) else panic("no gap")
    resumed = total - 999
    expect lines[0] == "SAY The oven says 0."
    expect lines[1..gap] == List.filled_by(gap - 1, i => "SAY It says {i + 1}.")
    expect lines[gap] == "SAY You missed {resumed - gap} updates."
    expect lines[gap + 1] == "SAY The oven says {resumed}."
    expect lines[gap + 2..]
      == List.filled_by(998, i => "SAY It says {resumed + 1 + i}.")
        + ["SAY The bedroom lamp is on."]
  })
}

test "a listener that stays stalled is disconnected, and isn't left with a silent gap" {
  with_server(() => {
    furnish()
    send_all("stalled", ["FOLLOW all"])
    total = 100
    chatter("oven", total)

    (pause, is_dropped) = each((55s, false), (65s, true))
    wait(pause)
    reply = write_bytes("stalled", "", 1s)
    expect reply.is_closed() == is_dropped
    if not is_dropped {
      expect reply.bytes().utf8_lossy().words().filter_map(word => word.to_int())
        == List.filled_by(total, i => i)
    }
  })
}

// Sends a request from a listener that never catches up, since the red lamp's events come faster
// than it reads them. Returns the first 600 lines that it gets, without their padding.
fn send_while_behind(request: Str) -> List<Text> {
  var device = Client(), lines = List<Text>()
  device.write("FOLLOW thing red\n")
  expect device.lines(1) == ["OK"]
  for round in 0..20 {
    flood(60, _ => "EVENT red is on. Look")
    if round == 3 { device.write("{request}\n") }
    lines += device.lines(30)
  }

  lines.map(line => line.replace(padding, ""))
}

test "a listener that can't keep up with a thing can still unfollow it" {
  with_server(() => {
    furnish()
    expect send_while_behind("UNFOLLOW thing red").last() == "OK"
  })
}

test "each request of a listener that's behind is answered, and a FOLLOW rewords what comes after" {
  (request, answer, later) = each(
    ("FULL", "SAY The red kitchen lamp is on. Look.\nOK", "lamp"),
    ("FOLLOW room kitchen", "OK", "red lamp"),
    ("UNFOLLOW all", "ERR missing", "lamp"),
    ("STATUS all", nothing_to_report, "lamp"),
    ("STATE oven power: is on", "OK", "lamp"),
    ("CLEAR oven power", "ERR missing", "lamp"),
    ("THING fan fan, hall", "OK", "lamp"),
    ("REMOVE oven", "OK", "lamp"),
    ("EVENT oven is on", "OK", "lamp"),
  )
  with_server(() => {
    furnish()
    lines = send_while_behind(request)
    expect lines.size == 600
    expect lines.chunks_by(line => line[..]).map(same => same[0]).join("\n")
      == "SAY The lamp is on. Look.\n{answer}\nSAY The {later} is on. Look."
  })
}

test "a listener may be silent for hours" {
  with_server(() => {
    furnish()
    send_all("speaker", ["FOLLOW all"])
    wait(3h, jumps: 10)
    send_all("oven", ["EVENT oven is on"])
    expect heard("speaker") == "SAY The oven is on."
  })
}

test "an appliance that's quiet for over a minute is still heard" {
  with_server(() => {
    send_all("speaker", ["FOLLOW all"])
    send_all("first", ["THING a smoke alarm, hall"])
    send_all("second", ["EVENT a is ready"])
    expect not is_closed("third")
    expect heard("speaker") == "SAY The smoke alarm is ready."

    wait(65s)
    expect is_closed("third")
    send_all("first", ["EVENT a has detected smoke"])
    send_all("second", ["EVENT a is sounding"])
    expect heard("speaker") == "SAY The smoke alarm has detected smoke.\nSAY It is sounding."
  })
}

test "silence closes just the connections that have had no OK for a THING, EVENT, STATE or FOLLOW" {
  pause = each(65s, 24h * 90)
  cases = [
    ("THING fan fan, hall\n", "OK\n", true),
    ("THING oven oven, kitchen\n", "OK\n", true),
    ("EVENT oven is on\n", "OK\n", true),
    ("EVENT oven is on\nEVENT toaster is on\n", "OK\nERR missing\n", true),
    ("EVENT oven is on\nEVENT oven is", "OK\n", true),
    ("STATE oven power: is on\n", "OK\n", true),
    ("STATE oven power: is on\nSTATE oven", "OK\n", true),
    ("THING tv tv, hall\nREMOVE tv\n", "OK\nOK\n", true),
    ("FOLLOW room attic\nUNFOLLOW room attic\n", "OK\nOK\n", true),
    ("THING twin oven, kitchen\n", "ERR confusable oven\n", false),
    ("THING kettle kettle\n", "ERR bad room\n", false),
    ("EVENT toaster is on\n", "ERR missing\n", false),
    ("EVENT oven is", "", false),
    ("STATE toaster power: is on\n", "ERR missing\n", false),
    ("CLEAR oven power\n", "OK\n", false),
    ("REMOVE bed\n", "OK\n", false),
    ("UNFOLLOW all\n", "ERR missing\n", false),
    ("STATUS all\n", "SAY There is nothing to report.\nOK\n", false),
    ("FULL\n", "SAY There has been no update yet.\nOK\n", false),
  ]
  with_server(() => {
    furnish()
    for at, (sent, reply, _) in cases { expect write_bytes("{at}", sent, 1s).bytes() == reply }

    wait(pause, jumps: 10)
    for at, (_, _, stays_open) in cases { expect is_closed("{at}") != stays_open }
  })
}

test "appliances that stay connected take none of the listeners' places" {
  with_server(() => {
    furnish()
    for at in 0..100 { send_all("appliance {at}", ["EVENT oven is on"]) }
    for at in 0..100 { send_all("speaker {at}", ["FOLLOW all"]) }
    expect send("appliance 0", "FOLLOW all") == "ERR full"
  })
}

test "a listener's place is freed when it disconnects" {
  with_server(() => {
    for _ in 0..101 {
      send_all("speaker", ["FOLLOW all"])
      close("speaker")
    }
  })
}

test "events are still announced while the disk is full" {
  with_server(() => {
    furnish()
    set_disk_fault(:full)
    expect send("appliance", "THING fan fan, hall") == "ERR down"
    send_all("speaker", ["FOLLOW all"])
    send_all("appliance", ["EVENT oven is on"])
    expect heard("speaker") == "SAY The oven is on."
  })
}

test "a malformed request is rejected, and the connection carries on" {
  with_server(() => {
    expect send("appliance", "THING a lamp") == "ERR bad room"
    expect send("appliance", "THING a lamp, hall") == "OK"
  })
}

test "a line that isn't a command, or is too long, closes the connection" {
  with_server(() => {
    stranger = write_bytes("stranger", "HELLO\nTHING a lamp, hall\n", 1s)
    expect stranger.bytes() == "ERR unknown\n" and stranger.is_closed()

    rambler = write_bytes("rambler", "THING {"a".repeat(3_000)}\n", 1s)
    expect rambler.bytes() == "ERR long\n" and rambler.is_closed()
  })
}

test "a line may end in CR LF, but has to be UTF-8, and has up to 2,048 bytes" {
  with_server(() => {
    send_all("speaker", ["FOLLOW all\r"])
    expect_each_heard([("THING o oven, kitchen\r", ""), ("EVENT o is on\r", "The oven is on.")])

    latin_1 = write_bytes("appliance", concat(["EVENT o is at 20", [0xb0], "C\r\n"]), 1s)
    expect latin_1.bytes() == "ERR unknown\n" and latin_1.is_closed()
    expect heard("speaker") == ""

    expect send("longest", "EVENT o {"a".repeat(2_040)}") == "OK"
    expect send("too long", "EVENT o {"a".repeat(2_041)}") == "ERR long"
  })
}

test "a thing that can't be saved isn't confirmed" {
  with_server(() => {
    set_disk_fault(:full)
    expect send("appliance", "THING a lamp, hall") == "ERR down"
    set_disk_fault(:ok)
    expect send("appliance", "THING a lamp, hall") == "OK"
  })
}

test "of two confusable things that arrive at once, only one is accepted" {
  with_server(() => {
    replies =
      simulate(only: [], () => tasks.map(["a", "b"], id => send(id, "THING {id} lamp, hall")))
    expect replies == ["OK", "ERR confusable a"] or replies == ["ERR confusable b", "OK"]
  })
}

test "whatever fails, a confirmed thing or removal is kept" {
  with_server(() => {
    expect send("before", "THING old fan, hall") == "OK"
    (added, removed) = simulate(() => {
      (send("adder", "THING new lamp, hall"), send("remover", "REMOVE old"))
    })

    power_loss()
    start([])
    if added == "OK" {
      expect send("after", "THING twin lamp, hall") == "ERR confusable new"
    }

    if removed == "OK" { expect send("after", "REMOVE old") == "ERR missing" }
  })
}

test "after a power loss, a thing is still told from the others, with the same numbers" {
  with_server(() => {
    send_all("before", ["THING a heater, shed, 1.50 kw", "THING b heater, shed, 1.5 kw"])
    power_loss()
    start([])
    send_all("speaker", ["FOLLOW all"])
    send_all("after", ["EVENT a is on"])
    expect heard("speaker") == "SAY The 1.50 kw heater is on."
  })
}

test "a shutdown doesn't wait for an idle client" {
  with_server(() => {
    expect send("appliance", "THING a lamp, hall") == "OK"
    expect send("speaker", "FOLLOW all") == "OK"
    since = checkpoint()
    send_sigterm()
    expect since.exit_codes() == [0]
    expect checkpoint().at - since.at < 1000
  })
}

test "an alarm isn't confirmed once a shutdown has sent its listeners away" {
  (alarm, reply) = each(
    ("EVENT oven is on", "ERR down"),
    ("STATE oven heat: is on", "ERR down"),
    ("STATE toaster heat: is on", "ERR down"),
    ("STATE oven heat: 5", "ERR bad message"),
  )
  with_server(() => {
    furnish()
    var speaker = Client(), oven = Client()
    speaker.write("FOLLOW all\n")
    oven.write(alarm)
    wait(100ms)
    _ = tasks.all(
      () => {
        expect speaker.lines(2) == ["OK"]
        oven.write(" fire\n")
        expect oven.lines(1) == [reply]
      },
      () => send_sigterm(),
    )
  })
}

test "wherever a shutdown falls among the events, just those that were confirmed are heard" {
  (is_behind, delay) = (each(false, true), each(0ms, 10ms))
  with_server(() => {
    furnish()
    var speaker = Client(), oven = Client()
    speaker.write("FOLLOW all\n")
    expect speaker.lines(1) == ["OK"]

    backlog = if is_behind { 40 } else { 0 }
    oven.write("EVENT oven says{padding}\n".repeat(backlog) + "EVENT oven")
    expect oven.lines(backlog).size == backlog
    wait(100ms)

    simulate(only: [], () => {
      _ = tasks.all(
        () => {
          if delay > 0ms { wait(delay) }
          oven.write(" is on\nEVENT oven is hot\nEVENT oven is on fire\n")
          replies = oven.lines(3)
          expect replies.size == 3 and replies.all(reply => reply is "OK" | "ERR down")
          expect speaker.lines(100).size == backlog + replies.count(reply => reply == "OK")
        },
        () => send_sigterm(),
      )
    })
  })
}

test "a report is heard when its message changes, and an event every time" {
  with_server(() => {
    send_all("speaker", ["FOLLOW all"])
    expect_each_heard([
      ("THING t thermostat, hall", ""),
      ("STATE t temp: reads 20 degrees", "The thermostat reads 20 degrees."),
      ("STATE t temp: reads 20 degrees", ""),
      ("STATE t temp: reads 20 degrees", ""),
      ("STATE t temp: reads 20.0 degrees", "It reads 20.0 degrees."),
      ("STATE t temp: reads 20 degrees", "It reads 20 degrees."),
      ("EVENT t reads 20 degrees", "It reads 20 degrees."),
      ("EVENT t reads 20 degrees", "It reads 20 degrees."),
      ("STATE t temp: reads 20 degrees", ""),
      ("EVENT t reads 25 degrees", "It reads 25 degrees."),
      ("STATE t temp: reads 20 degrees", ""),
      ("STATE t floor: reads 20 degrees", "It reads 20 degrees."),
    ])
  })
}

test "a spared report leaves 'it', the 30 seconds and FULL alone" {
  with_server(() => {
    send_all("speaker", ["FOLLOW all"])
    expect_each_heard([
      ("THING t thermostat, hall", ""),
      ("THING k kettle, kitchen", ""),
      ("STATE t temp: reads 20 degrees", "The thermostat reads 20 degrees."),
      ("EVENT k has boiled", "The kettle has boiled."),
      ("STATE t temp: reads 20 degrees", ""),
    ])
    expect send("speaker", "FULL") == "SAY The kitchen kettle has boiled.\nOK"

    expect_each_heard([("STATE t temp: reads 21 degrees", "The thermostat reads 21 degrees.")])
    wait(20s)
    expect_each_heard([("STATE t temp: reads 21 degrees", "")])
    wait(15s)
    expect_each_heard([("STATE t temp: reads 22 degrees", "The thermostat reads 22 degrees.")])
  })
}

test "a device that has just connected hears the next report, and the others are spared it" {
  with_server(() => {
    send_all("speaker", ["FOLLOW all"])
    expect_each_heard([
      ("THING s smoke alarm, hall", ""),
      ("STATE s smoke: is sounding", "The smoke alarm is sounding."),
    ])
    send_all("second", ["FOLLOW all"])
    expect heard("second") == ""
    expect_each_heard([("STATE s smoke: is sounding", "")])
    expect heard("second") == "SAY The smoke alarm is sounding."

    send_all("third", ["FOLLOW all"])
    expect send("third", "STATUS all") == "SAY The smoke alarm is sounding.\nOK"
    expect_each_heard([("STATE s smoke: is sounding", "")])
    for device in ["second", "third"] { expect heard(device) == "" }
  })
}

test "a thing has up to eight states" {
  with_server(() => {
    send_all("speaker", ["FOLLOW all"])
    send_all("appliance", ["THING h heater, hall"])
    expect send("appliance", "STATE h is on") == "ERR bad name"
    expect send("appliance", "STATE h Power: is on") == "ERR bad name"
    expect send("appliance", "STATE h power:") == "ERR bad message"
    expect send("appliance", "STATE x power: is on") == "ERR missing"
    expect send("speaker", "STATUS") == "ERR bad topic"

    for n in 1..=8 { send_all("appliance", ["STATE h n{n}: is on"]) }
    expect heard("speaker").lines().size == 8
    expect send("appliance", "STATE h n9: is on") == "ERR full"
    expect send("appliance", "CLEAR h n9") == "ERR missing"
    expect_each_heard([
      ("STATE h n8: is off", "It is off."),
      ("CLEAR h n1", ""),
      ("STATE h n9: is on", "It is on."),
      ("STATE h n2: is on", ""),
    ])
    expect send("appliance", "STATE h n1: is on") == "ERR full"
    expect_each_heard([("THING h heater, study", ""), ("STATE h n1: is on", "The heater is on.")])
  })
}

test "a report that's lost by falling behind wasn't given, but one that's still waiting was" {
  (later_count, is_lost) = each((1_000, true), (999, false))
  with_server(() => {
    send_all("speaker", ["FOLLOW all"])
    send_all("appliance", ["THING s smoke alarm, hall", "THING k kettle, kitchen"])
    chatter("k", 100)
    send_all("appliance", ["STATE s smoke: is sounding", "STATE s smoke: is sounding"])
    chatter("k", later_count)

    lines = heard("speaker").lines().filter(line => not is_chatter(line)).map(line => copy line)
    expect lines[0].starts_with("SAY You missed ")
    expect lines[1..].join("\n") == if is_lost { "" } else { "SAY The smoke alarm is sounding." }
    expect_each_heard([
      ("STATE s smoke: is sounding", if is_lost { "The smoke alarm is sounding." } else { "" }),
    ])
  })
}

test "hearing an old report doesn't count for a later one with the same message" {
  with_server(() => {
    var speaker = Client()
    speaker.write("FOLLOW all\n")
    send_all("appliance", ["THING s smoke alarm, hall", "THING k kettle, kitchen"])

    // The first report is taken while the last is waiting, and then the last is lost.
    chatter("k", 100)
    send_all("appliance", ["STATE s smoke: is sounding", "STATE s smoke: is quiet"])
    chatter("k", 100)
    send_all("appliance", ["STATE s smoke: is sounding"])
    expect speaker.lines(103)[101..] == ["SAY The smoke alarm is sounding.", "SAY It is quiet."]
    chatter("k", 1_000)
    while not speaker.lines(1)[0].starts_with("SAY You missed") {}
    expect speaker.lines(1_000).count(line => is_chatter(line)) == 1_000

    send_all("appliance", ["STATE s smoke: is sounding"])
    expect speaker.lines(2) == ["SAY The smoke alarm is sounding."]
  })
}

test "a state is kept through the same THING, and forgotten by a different one or a REMOVE" {
  (requests, sentence) = each(
    ("THING h heater, hall", ""),
    ("THING h Heater,  Hall", ""),
    ("THING f fan, hall\nREMOVE f", ""),
    ("THING h fan, shed\nTHING h heater, hall", "It is on."),
    ("THING h heater, study", "The heater is on."),
    ("THING h heater, hall, red", "The heater is on."),
    ("REMOVE h\nTHING h heater, hall", "It is on."),
  )
  was_loaded = each(false, true)
  with_server(() => {
    send_all("installer", ["THING h heater, hall"])
    if was_loaded {
      power_loss()
      start([])
    }

    send_all("speaker", ["FOLLOW all"])
    expect_each_heard([("STATE h power: is on", "The heater is on.")])
    send_all("appliance", requests.lines())
    expect_each_heard([("STATE h power: is on", sentence), ("STATE h power: is on", "")])
  })
}

test "a state stays given through an UNFOLLOW, but not through another order of the features" {
  with_server(() => {
    send_all("speaker", ["FOLLOW all"])
    expect_each_heard([
      ("THING h heater, hall, red, tall", ""),
      ("STATE h power: is on", "The heater is on."),
    ])
    send_all("speaker", ["UNFOLLOW all", "FOLLOW all"])
    expect_each_heard([("STATE h power: is on", ""), ("THING h heater, hall, tall, red", "")])
    expect send("speaker", "STATUS all") == nothing_to_report
    expect_each_heard([("STATE h power: is on", "The heater is on.")])
  })
}

test "a THING or a REMOVE that fails keeps the states, and reports go on while the disk is down" {
  (fault, request) =
    (each(scenarios.DiskFault.full, :error), each("THING h heater, study", "REMOVE h"))
  with_server(() => {
    send_all("speaker", ["FOLLOW all"])
    expect_each_heard([("THING h heater, hall", ""), ("STATE h power: is on", "The heater is on.")])
    set_disk_fault(fault)
    expect send("appliance", request) == "ERR down"
    expect_each_heard([("STATE h power: is on", ""), ("STATE h fan: is off", "It is off.")])

    set_disk_fault(:ok)
    wait(40s)
    expect_each_heard([("THING f fan, hall", ""), ("STATE h power: is on", "")])
  })
}

test "while a thing's change is being saved, its states stay, and they're gone once it has been" {
  with_server(() => {
    send_all("speaker", ["FOLLOW all"])
    expect_each_heard([("THING h heater, hall", ""), ("STATE h power: is on", "The heater is on.")])
    set_disk_fault(:slow(2s))
    expect send("installer", "THING h heater, study", timeout: 100ms) == ""
    expect_each_heard([("STATE h power: is on", ""), ("STATE h fan: is on", "It is on.")])

    wait(10s)
    expect heard("installer") == "OK"
    expect_each_heard([("STATE h fan: is on", "The heater is on.")])
  })
}

test "a report that races a new description belongs to the description that it was worded with" {
  with_server(() => {
    send_all("appliance", ["THING h heater, hall", "THING other heater, shed"])
    send_all("speaker", ["FOLLOW all"])
    requests = [("installer", "THING h heater, study"), ("appliance", "STATE h power: is on")]
    simulate(only: [], () => {
      _ = tasks.map(requests, ((from, request)) => send_all(from, [request]))
    })

    send_all("appliance", ["STATE h power: is on"])
    expect heard("speaker") is "SAY The study heater is on."
      | "SAY The hall heater is on.\nSAY The study heater is on."
  })
}

test "CLEAR silently forgets a state that's held, which is then new to everybody" {
  with_server(() => {
    send_all("speaker", ["FOLLOW all"])
    expect_each_heard([
      ("THING h heater, hall", ""),
      ("STATE h power: is on", "The heater is on."),
      ("CLEAR h power", ""),
    ])
    expect send("appliance", "CLEAR h power") == "ERR missing"
    expect send("appliance", "CLEAR x power") == "ERR missing"
    expect_each_heard([("STATE h power: is on", "It is on."), ("THING h heater, study", "")])
    expect send("appliance", "CLEAR h power") == "ERR missing"
  })
}

test "STATUS says how the followed things stand, in order, as ordinary updates" {
  with_server(() => {
    send_all("speaker", ["FOLLOW all"])
    send_all("appliance", [
      "THING a lamp, kitchen",
      "THING b lamp, hall",
      "THING c oven, kitchen",
      "STATE c temp: is at 180 degrees",
      "STATE c door: is closed",
      "STATE a power: is on",
      "STATE b power: is off",
    ])
    expect heard("speaker").lines().size == 4

    send_all("new", ["FOLLOW all"])
    expect send("new", "STATUS all").lines() == [
      "SAY The hall lamp is off.",
      "SAY The kitchen lamp is on.",
      "SAY The oven is closed.",
      "SAY It is at 180 degrees.",
      "OK",
    ]
    expect send("new", "FULL") == "SAY The kitchen oven is at 180 degrees.\nOK"
    expect send("new", "STATUS room hall") == "SAY The hall lamp is off.\nOK"
    expect send("new", "STATUS room hall") == "SAY It is off.\nOK"

    send_all("cook", ["FOLLOW room kitchen"])
    expect send("cook", "STATUS kind lamp") == "SAY The lamp is on.\nOK"
    expect send("cook", "STATUS room hall") == nothing_to_report
    expect send("cook", "STATUS thing a") == "SAY The lamp is on.\nOK"
    expect heard("speaker") == ""
  })
}

test "STATUS orders rooms, ids and names by their bytes" {
  with_server(() => {
    send_all("appliance", [
      "THING a9 fan, hall",
      "THING a10 lamp, hall",
      "THING Z radio, hall",
      "THING A heater, hall 2",
      "THING B oven, hall's end",
      "THING C kettle, étage",
    ])
    for id in ["C", "B", "A", "a9", "a10", "Z"] { send_all("appliance", ["STATE {id} n9: is on"]) }
    send_all("appliance", ["STATE Z n10: is loud", "STATE Z 2: is tuned"])
    send_all("speaker", ["FOLLOW all"])
    expect send("speaker", "STATUS all").replace("SAY ", "").lines().join(" ")
      == "The radio is tuned. It is loud. It is on. The lamp is on. The fan is on. "
        + "The heater is on. The oven is on. The kettle is on. OK"
  })
}

test "a room is one room, whether its things and its topics have a hyphen or a space" {
  (followed, asked) = (each("en-suite", "en suite"), each("en-suite", "en suite"))
  with_server(() => {
    for (id, described) in [
      ("a", "fan, en-suite"),
      ("b", "light, en suite"),
      ("c", "tap, en-suite"),
    ] {
      send_all("appliance", ["THING {id} {described}", "STATE {id} power: is on"])
    }

    send_all("speaker", ["FOLLOW room {followed}"])
    expect send("speaker", "STATUS room {asked}")
      == "SAY The fan is on.\nSAY The light is on.\nSAY The tap is on.\nOK"
    send_all("speaker", ["UNFOLLOW room {asked}"])
    expect send("speaker", "STATUS all") == nothing_to_report
  })
}

test "STATUS has nothing to say of states that were forgotten, or from before a restart" {
  with_server(() => {
    send_all("speaker", ["FOLLOW all"])
    expect_each_heard([
      ("THING h heater, hall", ""),
      ("STATE h power: is on", "The heater is on."),
      ("THING h heater, hall", ""),
      ("STATE h power: is on", ""),
      ("THING h heater, study", ""),
    ])
    expect send("speaker", "STATUS all") == nothing_to_report
    expect_each_heard([("STATE h power: is on", "The heater is on."), ("CLEAR h power", "")])
    expect send("appliance", "CLEAR h power") == "ERR missing"
    expect_each_heard([("STATE h power: is on", "It is on.")])

    send_sigterm()
    start([])
    send_all("after", ["FOLLOW all"])
    expect send("after", "STATUS all") == nothing_to_report
  })
}

test "asking doesn't make a connection a listener, even when there's no room for one" {
  with_server(() => {
    send_all("appliance", ["THING h heater, hall", "STATE h power: is on"])
    expect send("stranger", "STATUS all") == nothing_to_report
    for at in 0..100 { send_all("speaker {at}", ["FOLLOW room attic"]) }

    send_all("appliance", ["STATE h power: is off"])
    expect send("stranger", "STATUS all") == nothing_to_report
  })
}

// Adds that many meters, in rooms that sort by their numbers, and gives each one eight states.
fn install_meters(count: Size, ending: Str) {
  for at in 0..count {
    send_all("appliance", ["THING {at} meter, room {at.zero_pad(3)}"])
    send_at_once(List.filled_by(8, n => "STATE {at} n{n}: reads {8 * at + n}{ending}"))
  }
}

fn meter_sentences(count: Size) -> List<Text> {
  List.filled_by(8 * count, at => {
    "SAY {if at % 8 == 0 { "The room {(at / 8).zero_pad(3)} meter" } else { "It" }} reads {at}."
  })
}

test "an answer may be longer than a listener's queue, and a spared report still accepts an appliance" {
  with_server(() => {
    install_meters(200, "")
    send_all("speaker", ["FOLLOW all"])
    expect send("speaker", "STATUS all") == "{meter_sentences(200).join("\n")}\nOK"

    send_all("sensor", ["STATE 0 n0: reads 0"])
    wait(65s)
    send_all("sensor", ["STATE 199 n7: reads 1599"])
    expect heard("speaker") == ""
  })
}

test "a slow device gets how things stood when it asked, and delays nobody" {
  with_server(() => {
    install_meters(20, padding)
    send_all("appliance", ["THING k kettle, kitchen"])
    send_all("speaker", ["FOLLOW thing 19"])
    var slow = Client()
    slow.write("FOLLOW all\nSTATUS all\n")
    wait(1s)

    // The last meter's states are waiting for the slow device, so only the change is queued for it.
    expect_each_heard([
      ("STATE 19 n7: reads 159{padding}", "The meter reads 159{padding}."),
      ("STATE 19 n6: reads less", "It reads less."),
      ("CLEAR 19 n5", ""),
      ("REMOVE 18", ""),
      ("THING 17 clock, attic", ""),
    ])
    expect slow.lines(200).map(line => line.replace(padding, ""))
      == ["OK"] + meter_sentences(20) + ["OK", "SAY It reads less."]
  })
}

test "later updates can't push out an answer, or the updates that were queued before it" {
  with_server(() => {
    var slow = Client()
    slow.write("FOLLOW all\n")
    send_all("appliance", ["THING s smoke alarm, hall", "THING k kettle, kitchen"])

    // The request is read when the round that's stuck ends, and by then the alarm is far behind.
    chatter("k", 100)
    slow.write("STATUS all\n")
    chatter("k", 200)
    send_all("appliance", ["STATE s smoke: is quiet", "STATE s smoke: is sounding"])
    expect slow.lines(150).size == 150
    send_all("appliance", ["STATE s smoke: is hushed"])
    chatter("k", 1_001)

    expect slow.lines(2_000).filter(line => not is_chatter(line)) == [
      "SAY The smoke alarm is quiet.",
      "SAY It is sounding.",
      "SAY It is sounding.",
      "OK",
      "SAY You missed 2 updates.",
    ]
  })
}

test "whatever order reports and questions come in, no listener hears a reading go back" {
  with_server(() => {
    send_all("appliance", ["THING m meter, hall", "STATE m count: reads 0"])
    for device in ["one", "two"] { send_all(device, ["FOLLOW all"]) }
    reports = [1, 1, 2, 3, 3].map(reading => "STATE m count: reads {reading}").join("\n")
    requests = [
      ("appliance", reports),
      ("one", "STATUS all\nSTATUS thing m"),
      ("two", "STATUS room hall\nFULL"),
    ]
    replies =
      simulate(only: [], () => tasks.map(requests, ((from, request)) => send(from, request)))

    for at in 1..=2 {
      said = "{replies[at]}\n{heard(requests[at].0[..])}".replace(".", "")
      readings = said.words().filter_map(word => word.to_int())
      expect readings.size == 5 and readings.is_sorted()
      expect [1, 2, 3].all(reading => readings.has(reading))
    }
  })
}
