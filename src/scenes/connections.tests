// When a connection stays open or is closed, and whether it counts as a listener.
import server/scenarios { close, wait, write_bytes }
import ./harness { expect_each_heard, furnish, heard, is_closed, send, send_all, with_server }

with scenarios

test "a listener may be silent for hours" {
  with_server(() => {
    furnish()
    send_all("speaker", ["FOLLOW all"])
    wait(3h, jumps: 10)
    send_all("oven", ["EVENT oven is on"])
    expect heard("speaker") == "SAY The oven is on."
  })
}

test "an appliance that's quiet for over a minute is still heard" {
  with_server(() => {
    send_all("speaker", ["FOLLOW all"])
    send_all("first", ["THING a smoke alarm, hall"])
    send_all("second", ["EVENT a is ready"])
    expect not is_closed("third")
    expect heard("speaker") == "SAY The smoke alarm is ready."

    wait(65s)
    expect is_closed("third")
    send_all("first", ["EVENT a has detected smoke"])
    send_all("second", ["EVENT a is sounding"])
    expect heard("speaker") == "SAY The smoke alarm has detected smoke.\nSAY It is sounding."
  })
}

test "silence closes just the connections that have had no OK for a THING, EVENT, STATE or FOLLOW" {
  pause = each(65s, 24h * 90)
  cases = [
    ("THING fan fan, hall\n", "OK\n", true),
    ("THING oven oven, kitchen\n", "OK\n", true),
    ("EVENT oven is on\n", "OK\n", true),
    ("EVENT oven is on\nEVENT toaster is on\n", "OK\nERR missing\n", true),
    ("EVENT oven is on\nEVENT oven is", "OK\n", true),
    ("STATE oven power: is on\n", "OK\n", true),
    ("STATE oven power: is on\nSTATE oven", "OK\n", true),
    ("THING tv tv, hall\nREMOVE tv\n", "OK\nOK\n", true),
    ("FOLLOW room attic\nUNFOLLOW room attic\n", "OK\nOK\n", true),
    ("THING twin oven, kitchen\n", "ERR confusable oven\n", false),
    ("THING kettle kettle\n", "ERR bad room\n", false),
    ("EVENT toaster is on\n", "ERR missing\n", false),
    ("EVENT oven is", "", false),
    ("STATE toaster power: is on\n", "ERR missing\n", false),
    ("CLEAR oven power\n", "OK\n", false),
    ("REMOVE bed\n", "OK\n", false),
    ("UNFOLLOW all\n", "ERR missing\n", false),
    ("STATUS all\n", "SAY There is nothing to report.\nOK\n", false),
    ("FULL\n", "SAY There has been no update yet.\nOK\n", false),
  ]
  with_server(() => {
    furnish()
    for at, (sent, reply, _) in cases { expect write_bytes("{at}", sent, 1s).bytes() == reply }

    wait(pause, jumps: 10)
    for at, (_, _, stays_open) in cases { expect is_closed("{at}") != stays_open }
  })
}

test "appliances that stay connected take none of the listeners' places" {
  with_server(() => {
    furnish()
    for at in 0..100 { send_all("appliance {at}", ["EVENT oven is on"]) }
    for at in 0..100 { send_all("speaker {at}", ["FOLLOW all"]) }
    expect send("appliance 0", "FOLLOW all") == "ERR full"
  })
}

test "a listener's place is freed when it disconnects" {
  with_server(() => {
    for _ in 0..101 {
      send_all("speaker", ["FOLLOW all"])
      close("speaker")
    }
  })
}

test "a malformed request is rejected, and the connection carries on" {
  with_server(() => {
    expect send("appliance", "THING a lamp") == "ERR bad room"
    expect send("appliance", "THING a lamp, hall") == "OK"
  })
}

test "a line that isn't a command, or is too long, closes the connection" {
  with_server(() => {
    stranger = write_bytes("stranger", "HELLO\nTHING a lamp, hall\n", 1s)
    expect stranger.bytes() == "ERR unknown\n" and stranger.is_closed()

    rambler = write_bytes("rambler", "THING {"a".repeat(3_000)}\n", 1s)
    expect rambler.bytes() == "ERR long\n" and rambler.is_closed()
  })
}

test "a line may end in CR LF, but has to be UTF-8, and has up to 2,048 bytes" {
  with_server(() => {
    send_all("speaker", ["FOLLOW all\r"])
    expect_each_heard([("THING o oven, kitchen\r", ""), ("EVENT o is on\r", "The oven is on.")])

    latin_1 = write_bytes("appliance", concat(["EVENT o is at 20", [0xb0], "C\r\n"]), 1s)
    expect latin_1.bytes() == "ERR unknown\n" and latin_1.is_closed()
    expect heard("speaker") == ""

    expect send("longest", "EVENT o {"a".repeat(2_040)}") == "OK"
    expect send("too long", "EVENT o {"a".repeat(2_041)}") == "ERR long"
  })
}
