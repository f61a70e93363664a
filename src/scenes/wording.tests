// Which description a listener hears, and when it hears "it" or the whole of it.
import server/scenarios { close, move_clock, power_loss, start, wait }
import ./harness { furnish, heard, send, send_all, with_server }

with scenarios

test "each listener hears about what it follows, with the description that it needs" {
  with_server(() => {
    furnish()
    send_all("everywhere", ["FOLLOW all", "FOLLOW kind lamp"])
    send_all("kitchen", ["FOLLOW room kitchen"])
    send_all("bedside", ["FOLLOW thing bed"])
    send_all("appliance", ["EVENT red is on", "EVENT bed is off!", "EVENT oven is at 180.50 °C"])

    expect heard("everywhere").lines() == [
      "SAY The red kitchen lamp is on.",
      "SAY The bedroom lamp is off!",
      "SAY The oven is at 180.50 °C.",
    ]
    expect heard("kitchen") == "SAY The red lamp is on.\nSAY The oven is at 180.50 °C."
    expect heard("bedside") == "SAY The lamp is off!"
    expect send("appliance", "EVENT toaster is on") == "ERR missing"
  })
}

test "'it' depends on what that listener was sent last, and when" {
  with_server(() => {
    furnish()
    send_all("everywhere", ["FOLLOW all"])
    send_all("cook", ["FOLLOW thing oven"])
    send_all("appliance", ["EVENT oven is on", "EVENT bed is on"])
    send_all("newcomer", ["FOLLOW all"])
    send_all("appliance", ["EVENT bed is off", "EVENT oven is hot"])
    wait(30s)
    move_clock(-1h)
    send_all("appliance", ["EVENT oven is off"])

    expect heard("everywhere").lines() == [
      "SAY The oven is on.",
      "SAY The bedroom lamp is on.",
      "SAY It is off.",
      "SAY The oven is hot.",
      "SAY The oven is off.",
    ]
    expect heard("cook") == "SAY The oven is on.\nSAY It is hot.\nSAY The oven is off."
    expect heard("newcomer").starts_with("SAY The bedroom lamp is off.\n")
  })
}

test "each listener can ask for its own last update in full" {
  with_server(() => {
    furnish()
    send_all("everywhere", ["FOLLOW all"])
    send_all("bedside", ["FOLLOW thing bed"])
    send_all("appliance", ["EVENT bed is on", "EVENT bed is at 40%", "EVENT oven is on"])
    for device in ["everywhere", "bedside"] { _ = heard(device) }

    expect send("everywhere", "FULL") == "SAY The kitchen oven is on.\nOK"
    expect send("bedside", "FULL") == "SAY The red bedroom lamp is at 40%.\nOK"
    expect send("stranger", "FULL") == "SAY There has been no update yet.\nOK"

    send_all("bedside", ["UNFOLLOW thing bed"])
    expect send("bedside", "FULL") == "SAY The last update is out of date.\nOK"
  })
}

test "smoke alarms in the bedroom and the guest bedroom are both heard, even after a restart" {
  (a, b) = ("THING a smoke alarm, bedroom", "THING b smoke alarm, guest bedroom")
  alarms = each([a, b], [b, a])
  with_server(() => {
    send_all("installer", alarms)
    for run in 0..2 {
      send_all("everywhere {run}", ["FOLLOW all"])
      send_all("bedside {run}", ["FOLLOW room bedroom"])
      send_all("appliance {run}", ["EVENT b has detected smoke", "EVENT a is quiet"])
      expect heard("everywhere {run}").lines() == [
        "SAY The guest bedroom smoke alarm has detected smoke.",
        "SAY The bedroom smoke alarm is quiet.",
      ]
      expect send("everywhere {run}", "FULL") == "SAY The bedroom smoke alarm is quiet.\nOK"
      expect heard("bedside {run}") == "SAY The smoke alarm is quiet."
      power_loss()
      start([])
    }
  })
}

test "the hall lamp isn't the one in the upstairs hall" {
  with_server(() => {
    send_all("speaker", ["FOLLOW all"])
    send_all("appliance", [
      "THING a lamp, hall, very tall",
      "THING b lamp, upstairs hall, red",
      "EVENT a is on",
      "EVENT b is on",
    ])
    expect heard("speaker") == "SAY The hall lamp is on.\nSAY The red lamp is on."
  })
}

test "a thing is still refused if its other words make up for its room" {
  (first, second) = each(
    ("lamp, guest bedroom, red", "lamp, bedroom, guest"),
    ("door, bedroom", "bedroom door, guest bedroom"),
    ("fan, study, red", "fan, study"),
  )
  with_server(() => {
    send_all("appliance", ["THING a {first}"])
    expect send("appliance", "THING b {second}") == "ERR confusable a"
  })
}

test "FULL doesn't say 'garage garage door', but does say every number" {
  with_server(() => {
    send_all("speaker", ["FOLLOW all"])
    send_all("appliance", ["THING g garage door, garage, white", "EVENT g is open"])
    expect heard("speaker") == "SAY The garage door is open."
    expect send("speaker", "FULL") == "SAY The white garage door is open.\nOK"

    send_all("appliance", ["THING s 3 way switch, hall, 3", "EVENT s is on"])
    expect heard("speaker") == "SAY The 3 way switch is on."
    expect send("speaker", "FULL") == "SAY The 3 hall 3 way switch is on.\nOK"
  })
}

test "'the garage door' names the garage, so it isn't the door in the back garage" {
  with_server(() => {
    send_all("speaker", ["FOLLOW all"])
    send_all("appliance", [
      "THING g garage door, garage",
      "THING d door, back garage",
      "EVENT g is open",
    ])
    expect heard("speaker") == "SAY The garage door is open."
    expect send("speaker", "FULL") == "SAY The garage door is open.\nOK"

    send_all("appliance", ["EVENT d is open"])
    expect heard("speaker") == "SAY The back garage door is open."
  })
}

test "two things whose phrases run into the same words aren't shortened to them" {
  with_server(() => {
    send_all("speaker", ["FOLLOW all"])
    send_all("appliance", [
      "THING a bar heater, bedroom 2, 3 bar",
      "THING b heater, bedroom 3, bedroom, 2 bar",
      "THING c heater, hall, 2 bar",
      "THING d heater, bedroom 3, red",
      "EVENT a is on",
      "EVENT b is on",
    ])
    expect heard("speaker")
      == "SAY The 3 bar bar heater is on.\nSAY The 2 bar bedroom 3 heater is on."
  })
}

test "a thing is refused if its full description is another's, word for word" {
  with_server(() => {
    send_all("appliance", ["THING a heater, hall, zone 2, kw, zone, 3 kw"])
    expect send("appliance", "THING b heater, hall, zone, 2 kw, zone 3, kw") == "ERR confusable a"
  })
}

test "a device that reconnects starts without a pronoun" {
  with_server(() => {
    furnish()
    for _ in 0..2 {
      send_all("speaker", ["FOLLOW all"])
      send_all("appliance", ["EVENT oven is on"])
      expect heard("speaker") == "SAY The oven is on."
      close("speaker")
    }
  })
}

test "descriptions keep up with the household and with what's followed" {
  with_server(() => {
    send_all("speaker", ["FOLLOW room hall", "FOLLOW room study"])
    for (connection, request, said) in [
      ("appliance", "THING a lamp, hall, red", "lamp"),
      ("appliance", "THING b lamp, study", "hall lamp"),
      ("speaker", "UNFOLLOW room study", "lamp"),
      ("appliance", "THING b lamp, hall, blue", "red lamp"),
      ("appliance", "REMOVE b", "lamp"),
    ] {
      send_all(connection, [request])
      wait(40s)
      send_all("appliance", ["EVENT a is on"])
      expect heard("speaker") == "SAY The {said} is on."
    }
  })
}
