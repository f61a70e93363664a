// Times the built broker in houses where many things of one kind differ only in their numbers.
import net
import tasks
import ./client { Client }

const switch_count = 999
const longest_wait = 5s

fn numbered_switch(n: Int) -> Text {
  "light switch, bedroom {n % 6 + 1}, {n / 6 % 4 + 1}-gang, {n / 24 % 3 + 1}-way, "
    + "floor {n / 72 % 3 + 1}, circuit {n % 7 + 1}, zone {n % 4 + 1}, number {n % 5 + 1}"
}

fn expect_prompt(name: Str, began: MonotonicTime) {
  time = Clock.monotonic() - began
  Console.print("{name}: {time}")
  if time > longest_wait { panic("{name} took {time}") }
}

fn sound_alarm_among_reports(port: net.Port) {
  var alarm = Client(port), everywhere = Client(port), bedside = Client(port)
  var switches = List<Client>()
  alarm.request("THING s smoke alarm, hall")
  for n in 0..switch_count {
    switches.push(Client(port))
    switches[n].request("THING t{n} {numbered_switch(n)}")
  }

  everywhere.request("FOLLOW all")
  bedside.request("FOLLOW thing s")
  for n, edit switch in switches { switch.connection.send("STATE t{n} power: is on\n") }

  _ = tasks.sleep(500ms)
  began = Clock.monotonic()
  alarm.request("EVENT s is sounding")
  bedside.await_line("SAY The smoke alarm is sounding.")
  expect_prompt("an alarm among the reports", began)
  for edit switch in switches { switch.await_line("OK") }
}

fn ask_about_every_switch(port: net.Port) {
  var device = Client(port)
  began = Clock.monotonic()
  device.request("FOLLOW all")
  device.connection.send("STATUS all\n")
  device.await_line("SAY The 1-gang 1-way circuit 1 number 1 light switch is on.")
  for _ in 1..switch_count {
    if not device.next_line().ends_with(" light switch is on.") { panic("not a switch's state") }
  }

  device.await_line("OK")
  expect_prompt("the state of every switch", began)
}

fn main() {
  client.with_broker(port => {
    sound_alarm_among_reports(port)
    ask_about_every_switch(port)
  })
}
