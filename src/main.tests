// What the broker saves and loads, and how it stops. scenes/ has the tests of its other subjects.
import tasks
import server/rules
import server/scenarios { checkpoint, power_loss, send_sigterm, set_disk_fault, start, wait }
import ./helpers { phrase }
import ./scenes/harness {
  Client, expect_each_heard, furnish, heard, padding, send, send_all, with_server,
}
import ./things { Thing }

with scenarios

// Starts on a household in which an older broker has saved a kind that's now refused.
fn main_with_older_alarm() -> u8 {
  alarm = Thing { id: "a", kind: phrase("smoke alarm-2"), room: phrase("hall"), features: [] }
  {
    with saved_state.Store = database.open_in("data", saved_state.Options {}) {
      database.change(rules.no_caller(), (household, _) => household.put(alarm))
    }
  } catch _ {
    panic("the disk works")
  }

  main()
}

test "events are still announced while the disk is full" {
  with_server(() => {
    furnish()
    set_disk_fault(:full)
    expect send("appliance", "THING fan fan, hall") == "ERR down"
    send_all("speaker", ["FOLLOW all"])
    send_all("appliance", ["EVENT oven is on"])
    expect heard("speaker") == "SAY The oven is on."
  })
}

test "a thing that can't be saved isn't confirmed" {
  with_server(() => {
    set_disk_fault(:full)
    expect send("appliance", "THING a lamp, hall") == "ERR down"
    set_disk_fault(:ok)
    expect send("appliance", "THING a lamp, hall") == "OK"
  })
}

test "of two confusable things that arrive at once, only one is accepted" {
  with_server(() => {
    replies =
      simulate(only: [], () => tasks.map(["a", "b"], id => send(id, "THING {id} lamp, hall")))
    expect replies == ["OK", "ERR confusable a"] or replies == ["ERR confusable b", "OK"]
  })
}

test "whatever fails, a confirmed thing or removal is kept" {
  with_server(() => {
    expect send("before", "THING old fan, hall") == "OK"
    (added, removed) = simulate(() => {
      (send("adder", "THING new lamp, hall"), send("remover", "REMOVE old"))
    })

    power_loss()
    start([])
    if added == "OK" {
      expect send("after", "THING twin lamp, hall") == "ERR confusable new"
    }

    if removed == "OK" { expect send("after", "REMOVE old") == "ERR missing" }
  })
}

test "after a power loss, a thing is still told from the others, with the same numbers" {
  with_server(() => {
    send_all("before", ["THING a heater, shed, 1.50 kw", "THING b heater, shed, 1.5 kw"])
    power_loss()
    start([])
    send_all("speaker", ["FOLLOW all"])
    send_all("after", ["EVENT a is on"])
    expect heard("speaker") == "SAY The 1.50 kw heater is on."
  })
}

test "a smoke alarm-2 that an older broker saved is still heard" {
  scenarios.run(main_with_older_alarm, settings: harness.settings, () => {
    send_all("speaker", ["FOLLOW all"])
    expect_each_heard([("EVENT a has detected smoke", "The smoke alarm-2 has detected smoke.")])
  })
}

test "no kind topic covers a saved smoke alarm-2, until its number is made a feature" {
  scenarios.run(main_with_older_alarm, settings: harness.settings, () => {
    send_all("speaker", ["FOLLOW all"])
    send_all("bedside", ["FOLLOW kind alarm"])
    expect send("appliance", "THING a smoke alarm-2, hall") == "ERR bad kind"
    expect_each_heard([("EVENT a is sounding", "The smoke alarm-2 is sounding.")])
    expect heard("bedside") == ""

    expect_each_heard([
      ("THING a smoke alarm, hall, number 2", ""),
      ("EVENT a is sounding", "The smoke alarm is sounding."),
    ])
    expect heard("bedside") == "SAY The smoke alarm is sounding."
  })
}

test "a shutdown doesn't wait for an idle client" {
  with_server(() => {
    expect send("appliance", "THING a lamp, hall") == "OK"
    expect send("speaker", "FOLLOW all") == "OK"
    since = checkpoint()
    send_sigterm()
    expect since.exit_codes() == [0]
    expect checkpoint().at - since.at < 1000
  })
}

test "an alarm isn't confirmed once a shutdown has sent its listeners away" {
  (alarm, reply) = each(
    ("EVENT oven is on", "ERR down"),
    ("STATE oven heat: is on", "ERR down"),
    ("STATE toaster heat: is on", "ERR down"),
    ("STATE oven heat: 5", "ERR bad message"),
  )
  with_server(() => {
    furnish()
    var speaker = Client(), oven = Client()
    speaker.write("FOLLOW all\n")
    oven.write(alarm)
    wait(100ms)
    _ = tasks.all(
      () => {
        expect speaker.lines(2) == ["OK"]
        oven.write(" fire\n")
        expect oven.lines(1) == [reply]
      },
      () => send_sigterm(),
    )
  })
}

test "wherever a shutdown falls among the events, just those that were confirmed are heard" {
  (is_behind, delay) = (each(false, true), each(0ms, 10ms))
  with_server(() => {
    furnish()
    var speaker = Client(), oven = Client()
    speaker.write("FOLLOW all\n")
    expect speaker.lines(1) == ["OK"]

    backlog = if is_behind { 40 } else { 0 }
    oven.write("EVENT oven says{padding}\n".repeat(backlog) + "EVENT oven")
    expect oven.lines(backlog).size == backlog
    wait(100ms)

    simulate(only: [], () => {
      _ = tasks.all(
        () => {
          if delay > 0ms { wait(delay) }
          oven.write(" is on\nEVENT oven is hot\nEVENT oven is on fire\n")
          replies = oven.lines(3)
          expect replies.size == 3 and replies.all(reply => reply is "OK" | "ERR down")
          expect speaker.lines(100).size == backlog + replies.count(reply => reply == "OK")
        },
        () => send_sigterm(),
      )
    })
  })
}
