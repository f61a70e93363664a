// Times the built broker in houses where many things of one kind differ only in their numbers.
import net
import tasks
import ./client { Client }

const switch_count = 999
const longest_wait = 5s

fn numbered_switch(n: Int) -> Text {
  "light switch, bedroom {n % 6 + 1}, {n / 6 % 4 + 1}-gang, {n / 24 % 3 + 1}-way, "
    + "floor {n / 72 % 3 + 1}, circuit {n % 7 + 1}, zone {n % 4 + 1}, number {n % 5 + 1}"
}

fn expect_prompt(name: Str, began: MonotonicTime) {
  time = Clock.monotonic() - began
  Console.print("{name}: {time}")
  if time > longest_wait { panic("{name} took {time}") }
}

fn sound_alarm_among_reports(port: net.Port) {
  var alarm = Client(port), everywhere = Client(port), bedside = Client(port)
  var switches = List<Client>()
  alarm.request("THING s smoke alarm, hall")
  for n in 0..switch_count {
    switches.push(Client(port))
    switches[n].request("THING t{n} {numbered_switch(n)}")
  }

  everywhere.request("FOLLOW all")
  bedside.request("FOLLOW thing s")
  for n, edit switch in switches { switch.connection.send("STATE t{n} power: is on\n") }

  _ = tasks.sleep(500ms)
  began = Clock.monotonic()
  alarm.request("EVENT s is sounding")
  bedside.await_line("SAY The smoke alarm is sounding.")
  expect_prompt("an alarm among the reports", began)
  for edit switch in switches { switch.await_line("OK") }
}

fn ask_about_every_switch(port: net.Port) {
  var device = Client(port)
  began = Clock.monotonic()
  device.request("FOLLOW all")
  device.connection.send("STATUS all\n")
  device.await_line("SAY The 1-gang 1-way circuit 1 number 1 light switch is on.")
  for _ in 1..switch_count {
    if not device.next_line().ends_with(" light switch is on.") { panic("not a switch's state") }
  }

  device.await_line("OK")
  expect_prompt("the state of every switch", began)
}

const compared_count = 300

const number_names = ["one", "two", "three", "four", "five", "six", "seven"]

// The ways of describing the things of one house, each of which can be told from the others.
type Numbering = lettered | digits | suffixed | named | run_together

fn Numbering.describe(self, n: Int) -> Text {
  match self {
    :lettered => rewritten_switch(n, (digit, at) => "p{at}n{digit}")
    :digits => numbered_switch(n)
    :suffixed => rewritten_switch(n, (digit, _) => "{digit}a")
    :named => rewritten_switch(n, (digit, _) => number_names[digit - 1])

    // Each of these could be called "the zone 2 kw heater", and seven more of the others' names.
    :run_together => {
      ending = if n % 2 == 0 { "zone 2, kw, 3 kw" } else { "zone, 2 kw, zone 3" }
      "heater, hall, red, tall, row {n / 2 + 10}, {ending}"
    }
  }
}

// `rewrite` is given each digit of the switch's description, and its position.
fn rewritten_switch(n: Int, rewrite: fn(Int, Size) -> Text) -> Text {
  var text = ""
  for at, c in numbered_switch(n).char_list() {
    text.add(if c.to_digit(10) is some(digit) { rewrite(digit, at) } else { "{c}" })
  }

  text
}

// Returns how long it takes for a listener to hear one report from each thing, and then STATUS.
fn time_to_hear_house(port: net.Port, numbering: Numbering) -> Duration {
  var appliance = Client(port), device = Client(port)
  for n in 0..compared_count { appliance.request("THING {n} {numbering.describe(n)}") }

  device.request("FOLLOW all")
  began = Clock.monotonic()
  for n in 0..compared_count { appliance.request("STATE {n} power: is on") }

  device.connection.send("STATUS all\n")
  for _ in 0..2 * compared_count {
    if not device.next_line().ends_with(" is on.") { panic("not a state") }
  }

  device.await_line("OK")
  time = Clock.monotonic() - began
  for n in 0..compared_count { appliance.request("REMOVE {n}") }

  time
}

// The times are compared with each other, so that a slow machine passes too.
fn compare_numberings(port: net.Port) {
  plain = time_to_hear_house(port, :lettered)
  for numbering in Numbering.all[1..] {
    time = time_to_hear_house(port, numbering)
    Console.print("a house takes {time} with {numbering.name} numbers, and {plain} with none")
    if time > plain * 10 { panic("{numbering.name} numbers make a house too slow") }
  }
}

fn main() {
  client.with_broker(port => {
    compare_numberings(port)
    sound_alarm_among_reports(port)
    ask_about_every_switch(port)
  })
}
