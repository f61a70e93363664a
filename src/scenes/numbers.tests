// Things that are told apart by their numbers, and where that stops.
import server/scenarios
import ./harness { expect_each_heard, heard, send, send_all, with_server }

with scenarios

test "a 1,200 watt heater is never called the 200 watt heater" {
  with_server(() => {
    send_all("speaker", ["FOLLOW all"])
    expect send("appliance", "THING a heater, shed, 1,200 watt") == "ERR bad number"
    expect send("appliance", "EVENT a is on") == "ERR missing"

    send_all("appliance", [
      "THING a heater, shed, 1200 watt",
      "THING b heater, shed, 1800 watt",
      "EVENT a is on",
    ])
    expect heard("speaker") == "SAY The 1200 watt heater is on."
  })
}

test "a 2 kw heater in bedroom 3 isn't taken for the one in bedroom 2" {
  with_server(() => {
    send_all("speaker", ["FOLLOW all"])
    send_all("appliance", [
      "THING a heater, bedroom 2, 2 kw",
      "THING b heater, bedroom 3, 2 kw",
      "EVENT a is on",
      "EVENT b is off",
    ])
    expect heard("speaker") == "SAY The bedroom 2 heater is on.\nSAY The bedroom 3 heater is off."
  })
}

test "a phrase with two numbers isn't taken for another with the same ones" {
  with_server(() => {
    send_all("speaker", ["FOLLOW all"])
    expect_each_heard([
      ("THING a valve, garden, zone 1-1", ""),
      ("THING b valve, garden, zone 1-2", ""),
      ("EVENT b is leaking", "The zone 1-2 valve is leaking."),
      ("EVENT a is shut", "The zone 1-1 valve is shut."),
    ])
    expect send("appliance", "THING x valve, garden, zone 1") is "ERR confusable a"
      | "ERR confusable b"

    send_all("porch", ["FOLLOW kind 2-gang 2-way switch"])
    expect_each_heard([
      ("THING c heater, floor 1 bedroom 2", ""),
      ("THING d heater, floor 2 bedroom 1", ""),
      ("EVENT d is on", "The floor 2 bedroom 1 heater is on."),
      ("THING e 2-gang 1-way switch, porch", ""),
      ("EVENT e is on", "The 2-gang 1-way switch is on."),
    ])
    expect heard("porch") == ""
  })
}

test "a number in two words isn't taken for either of them" {
  with_server(() => {
    send_all("speaker", ["FOLLOW all"])
    expect_each_heard([
      ("THING c fan, hall, twenty-inch", ""),
      ("THING d fan, hall, twenty-four-inch", ""),
      ("THING e fan, hall, four-inch", ""),
      ("EVENT c is on", "The twenty-inch fan is on."),
      ("EVENT d is on", "The twenty-four-inch fan is on."),
      ("EVENT e is on", "The four-inch fan is on."),
    ])
    expect send("appliance", "THING f fan, hall, twenty four inch") == "ERR confusable d"
    expect_each_heard([
      ("THING g valve, garden, zone twenty", ""),
      ("THING h valve, garden, zone twenty-one", ""),
      ("EVENT g is shut", "The zone twenty valve is shut."),
    ])
  })
}

test "a number with a letter after it isn't taken for another" {
  with_server(() => {
    send_all("speaker", ["FOLLOW all"])
    send_all("lounge", ["FOLLOW kind 4k tv"])
    expect_each_heard([
      ("THING a charger, garage, 12v input, 24v output", ""),
      ("THING b charger, garage, 24v input, 12v output", ""),
      ("EVENT b has overheated", "The 24v input charger has overheated."),
      ("THING c heater, bedroom 2", ""),
      ("THING d heater, bedroom 3a, 2 kw", ""),
      ("EVENT c is on", "The bedroom 2 heater is on."),
      ("EVENT d is on", "The bedroom 3a heater is on."),
      ("THING t 3d tv, lounge, 4k", ""),
      ("EVENT t is on", "The 3d tv is on."),
    ])
    expect heard("lounge") == "SAY The 3d tv is on."
  })
}

test "FULL and kind topics tell a 12v input from a 24v one" {
  with_server(() => {
    send_all("speaker", ["FOLLOW all"])
    expect_each_heard([
      ("THING a charger, garage, 12v input, 24v output", ""),
      ("EVENT a is on", "The charger is on."),
      ("THING a charger, garage, 24v input, 12v output", ""),
    ])
    expect send("speaker", "FULL") == "SAY The last update is out of date.\nOK"

    send_all("garage", ["FOLLOW kind 24v input charger"])
    expect_each_heard([
      ("REMOVE a", ""),
      ("THING c 12v input charger, garage, 24v output", ""),
      ("EVENT c is on", "The 12v input charger is on."),
    ])
    expect heard("garage") == ""
  })
}

test "an 'and' splits a number, b2 isn't one, and 'non-' is just another word" {
  with_server(() => {
    send_all("speaker", ["FOLLOW all"])
    for (first, second, refused_for) in [
      ("a valve, garden, zone one hundred and one", "b valve, garden, zone one hundred", "a"),
      ("c mixer, hall, input b1, output b2", "d mixer, hall, input b2, output b1", "c"),
      ("e lamp, hall, dimmable", "f lamp, hall, non-dimmable", "e"),
    ] {
      send_all("appliance", ["THING {first}"])
      expect send("appliance", "THING {second}") == "ERR confusable {refused_for}"
    }
  })
}

test "500w rules out 2kw, and 'second' rules out 3d" {
  with_server(() => {
    send_all("speaker", ["FOLLOW all"])
    send_all("study", ["FOLLOW kind 3d printer"])
    expect_each_heard([
      ("THING a charger, garage, 500w input, 2kw output", ""),
      ("THING b charger, garage, 2kw input, 500w output", ""),
      ("EVENT b is on", "The 2kw input charger is on."),
      ("THING p second printer, study, 3d", ""),
      ("EVENT p is on", "The second printer is on."),
    ])
    expect heard("study") == ""
  })
}
