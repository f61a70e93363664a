// Apostrophes, capitals and hyphens in a thing's words.
import server/scenarios { power_loss, start }
import ./harness { expect_each_heard, heard, nothing_to_report, send, send_all, with_server }

with scenarios

test "Ann’s room is Ann's room, and a message keeps its own apostrophe" {
  with_server(() => {
    send_all("everywhere", ["FOLLOW all"])
    send_all("straight", ["FOLLOW room Ann's room"])
    send_all("curly", ["FOLLOW room Ann’s room"])
    send_all("appliance", [
      "THING r radio, Ann’s room",
      "THING k radio, kitchen",
      "EVENT r isn’t on",
    ])
    expect heard("everywhere") == "SAY The ann's room radio isn’t on."
    for device in ["straight", "curly"] { expect heard(device) == "SAY The radio isn’t on." }
    expect send("appliance", "THING q radio, ann's room") == "ERR confusable r"
  })
}

test "İpek's room is ipek's room, even after a restart, and a message keeps its own İ" {
  with_server(() => {
    send_all("installer", ["THING a lamp, İpek's room", "THING b lamp, hall"])
    for run in 0..2 {
      send_all("first {run}", ["FOLLOW all"])
      send_all("second {run}", ["FOLLOW room İPEK'S ROOM"])
      send_all("appliance {run}", ["EVENT a is on for İpek"])
      expect heard("first {run}") == "SAY The ipek's room lamp is on for İpek."
      expect heard("second {run}") == "SAY The lamp is on for İpek."
      expect send("appliance {run}", "THING c lamp, ipek's room") == "ERR confusable a"
      power_loss()
      start([])
    }
  })
}

test "wifi isn't wi-fi, but Straße is strasse" {
  with_server(() => {
    send_all("speaker", ["FOLLOW all"])
    expect_each_heard([
      ("THING a router, hall, wifi", ""),
      ("THING b router, hall, wi-fi", ""),
      ("EVENT a is on", "The wifi router is on."),
      ("THING c lamp, Straße", ""),
    ])
    expect send("appliance", "THING d lamp, strasse") == "ERR confusable c"
    expect_each_heard([("EVENT c is on", "The lamp is on.")])
    expect send("speaker", "FULL") == "SAY The strasse lamp is on.\nOK"
  })
}

test "a Wi-Fi router is said with its hyphen, even after a restart" {
  with_server(() => {
    send_all("speaker", ["FOLLOW all"])
    send_all("appliance", ["THING r Wi-Fi router, hall", "EVENT r is offline", "EVENT r is back"])
    expect heard("speaker") == "SAY The wi-fi router is offline.\nSAY It is back."
    expect send("speaker", "FULL") == "SAY The hall wi-fi router is back.\nOK"

    power_loss()
    start([])
    send_all("later speaker", ["FOLLOW all"])
    send_all("later appliance", ["EVENT r is offline"])
    expect heard("later speaker") == "SAY The wi-fi router is offline."
  })
}

test "an en-suite can be followed, asked about and unfollowed" {
  with_server(() => {
    send_all("first", ["FOLLOW all"])
    send_all("appliance", ["THING a light, en-suite", "THING b light, hall"])
    send_all("second", ["FOLLOW room En-Suite"])
    send_all("appliance", ["STATE a power: is on", "STATE b power: is off"])
    expect heard("first") == "SAY The en-suite light is on.\nSAY The hall light is off."
    expect heard("second") == "SAY The light is on."
    expect send("first", "STATUS room en-suite") == "SAY The en-suite light is on.\nOK"

    send_all("second", ["UNFOLLOW room en-suite"])
    send_all("appliance", ["STATE a power: is off"])
    expect heard("second") == ""
  })
}

test "'wall-mounted' is one word, so it's shorter than 'living room'" {
  with_server(() => {
    send_all("speaker", ["FOLLOW all"])
    send_all("appliance", [
      "THING c heater, living room, wall-mounted",
      "THING d heater, hall, portable",
      "EVENT c is on",
    ])
    expect heard("speaker") == "SAY The wall-mounted heater is on."
    expect send("speaker", "FULL") == "SAY The wall-mounted living room heater is on.\nOK"
    send_all("appliance", ["EVENT d is off"])
    expect heard("speaker") == "SAY The hall heater is off."
  })
}

test "a 4-slice toaster is told from a 2-slice one" {
  with_server(() => {
    send_all("speaker", ["FOLLOW all"])
    send_all("appliance", [
      "THING t toaster, kitchen, 4-slice",
      "THING u toaster, kitchen, 2-slice",
      "EVENT t has finished",
      "EVENT u has finished",
    ])
    expect heard("speaker")
      == "SAY The 4-slice toaster has finished.\nSAY The 2-slice toaster has finished."
  })
}

test "a kind with a hyphen can be followed" {
  with_server(() => {
    send_all("first", ["FOLLOW all"])
    send_all("appliance", ["THING e E-Bike charger, garage", "THING p phone charger, garage"])
    send_all("second", ["FOLLOW kind e-bike charger"])
    send_all("appliance", ["EVENT e has finished", "EVENT p has finished"])
    expect heard("first")
      == "SAY The e-bike charger has finished.\nSAY The phone charger has finished."
    expect heard("second") == "SAY The e-bike charger has finished."
  })
}

test "a misplaced hyphen or another dash gets the reply for its field of the request" {
  with_server(() => {
    for kind in ["-lamp", "switch 3-way", "wi–fi router"] {
      expect send("appliance", "THING x {kind}, hall") == "ERR bad kind"
    }

    expect send("appliance", "THING x lamp, hall-") == "ERR bad room"
    expect send("speaker", "FOLLOW room en-") == "ERR bad room"
    expect send("speaker", "STATUS room en-") == "ERR bad topic"
    for feature in ["wall--mounted", "wall - mounted", "-18", "a-b-c-d-e"] {
      expect send("appliance", "THING x lamp, hall, {feature}") == "ERR bad features"
    }

    expect send("appliance", "EVENT x is on") == "ERR missing"
  })
}

test "a smoke alarm-2 is refused, since no follower of alarms would hear it" {
  with_server(() => {
    expect send("appliance", "THING a smoke alarm-2, hall") == "ERR bad kind"
    expect send("speaker", "FOLLOW kind alarm-2") == "ERR bad kind"
    expect send("speaker", "STATUS kind alarm-2") == "ERR bad topic"
    send_all("appliance", ["THING b co2-meter, hall", "THING c type-2 charger, garage"])
  })
}

test "a hyphenated word is one of a phrase's six, and its hyphens are among its 40 bytes" {
  with_server(() => {
    for (feature, reply) in [
      ("state-of-the-art", "OK"),
      ("a-b c-d e-f g-h i-j k-l", "OK"),
      ("{"a".repeat(20)}-{"b".repeat(19)}", "OK"),
      ("a-b c-d e-f g-h i-j k-l m-n", "ERR bad features"),
      ("{"a".repeat(20)}-{"b".repeat(20)}", "ERR bad features"),
    ] {
      expect send("appliance", "THING x lamp, hall, {feature}") == reply
    }
  })
}

test "a thing whose hyphens change is said the new way, and its states are forgotten" {
  with_server(() => {
    send_all("speaker", ["FOLLOW all"])
    for kind in ["wi fi router", "wi-fi router", "wi fi router"] {
      send_all("appliance", ["THING r {kind}, hall", "STATE r link: is up"])
      expect heard("speaker") == "SAY The {kind} is up."
    }
  })
}

test "a room is one room, whether its things and its topics have a hyphen or a space" {
  (followed, asked) = (each("en-suite", "en suite"), each("en-suite", "en suite"))
  with_server(() => {
    for (id, described) in [
      ("a", "fan, en-suite"),
      ("b", "light, en suite"),
      ("c", "tap, en-suite"),
    ] {
      send_all("appliance", ["THING {id} {described}", "STATE {id} power: is on"])
    }

    send_all("speaker", ["FOLLOW room {followed}"])
    expect send("speaker", "STATUS room {asked}")
      == "SAY The fan is on.\nSAY The light is on.\nSAY The tap is on.\nOK"
    send_all("speaker", ["UNFOLLOW room {asked}"])
    expect send("speaker", "STATUS all") == nothing_to_report
  })
}
