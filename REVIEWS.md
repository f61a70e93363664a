# Reviews

## 2027-01-08, of fa6bbea
Three bugs, each seen in the built program. Each case starts with an empty household.

### 1. Things with different numbers are taken for each other when one phrase has two numbers
    THING a valve, garden, zone 1-1
    THING b valve, garden, zone 1-2
    EVENT b is leaking

**Right:** `OK` to all three, and a follower of `all` hears "The zone 1-2 valve is leaking." NOTES.md
says that "a phrase doesn't fit a thing that only has it with another number", and `b` is only in
zone 1-2. Nobody would hear the two names as the same.

**Seen:** `ERR confusable a`, and then `ERR missing`, so that valve is never heard. The second of
each of these pairs is refused too, though "zone 1-1" and "zone 2-2" can be together:
- `heater, floor 1 bedroom 2` and `heater, floor 2 bedroom 1`, which have no hyphens
- `2-gang 1-way switch, porch` and `2-gang 2-way switch, porch`
- `panel, hall, 2-by-2` and `panel, hall, 2-by-4`

It gives wrong answers without warning, too:
- After `THING d 2-gang 1-way switch, porch`, a listener that follows only
  `kind 2-gang 2-way switch` should hear nothing of `EVENT d is on` (rule 5). It hears "The 2-gang
  1-way switch is on." `STATUS kind 1-gang 2-way switch` also gives it that switch's states.
- Beside `valve, patio, zone 1-2` and `valve, garden, zone 3-3`, a `valve, garden, zone 1-1` should
  be "the zone 1-1 valve" (rule 2). It's "the zone 1-1 garden valve".

README.md mentioned that a thing with all of a phrase's words in one phrase is never ruled out, but
NOTES.md makes no such exception.

### 2. `STATUS all` takes minutes when many things of one kind have several numbers
Send `THING s smoke alarm, hall`. Then, for each `i` from 0 to 998, send this (a Python f-string,
on one line) and `STATE t{i} power: is on`. Every line gets `OK`.

    THING t{i} light switch, bedroom {i%6+1}, {i//6%4+1}-gang, {i//24%3+1}-way, floor {i//72%3+1},
      circuit {i%7+1}, zone {i%4+1}, number {i%5+1}

A listener that reads at once sends `FOLLOW all` and `STATUS all`. After the answer's first
sentence, the appliance sends `EVENT s is sounding`.

**Right:** the whole answer in seconds, and then the alarm. It's within every limit, and the same
house with a letter before each number (`bedroom r1`, `g1-gang`…) takes 1.3 s.

**Seen:** the answer took **348 s**, and that listener got "The smoke alarm is sounding." only after
it. Another listener got the alarm in 0.4 s. It takes 33 s with 300 switches, and 3.8 s with 100, so
only a large installation would wait for minutes.

### 3. The letter İ is refused
    THING a lamp, İpek's room

**Right:** `OK`. README.md allows words "made of visible letters and digits", and İ (U+0130) is the
ordinary Turkish capital of i.

**Seen:** `ERR bad room`, as for `FOLLOW room İpek's room`. `Ipek's room` is accepted. Of the letters
below U+20000, 59 more visible ones are refused. They're all Indic, Tibetan or Hebrew letters with a
built-in dot or mark, such as U+095B.

### For the owner to decide
These follow README.md and NOTES.md, but could hurt a user.
- **"Non-" counts for nothing.** Beside `lamp, hall, dimmable`, a `lamp, hall, non-dimmable` gets
  `ERR confusable`, and `FOLLOW kind smart plug` hears a `non-smart plug`. A `dryer` is also refused
  in a `washer-dryer`'s room. These come from the open question in NOTES.md.
- **The noun of `lamp-2` is "2".** That kind is accepted, but `FOLLOW kind lamp` silently misses it,
  and a plain lamp in the same room is just "the lamp".
- **A `STATUS` answer holds back that listener's updates,** even an alarm, however long it is.
- **Respelling a thing forgets its states,** even from `en suite` to `en-suite`, which are one room.
  `STATUS` then says "There is nothing to report."
- **Some ordinary names are refused:** `kids' room`, `St. John`, and words with vowel marks or tone
  marks, as in Hindi `रसोई` and Thai `ห้องนอน`.
- **`FULL` can repeat itself.** `heater, hall, wall-mounted, wall mounted, hall` is "the
  wall-mounted wall mounted hall hall heater".
- **A message that isn't UTF-8,** such as `20°C` in Latin-1, gets `ERR unknown` and a closed
  connection, and not `ERR bad message`.
- **Any connection can speak for any thing,** or remove it, since there's no sign-in.
- **A data file that's cut short after a crash can lose confirmed things.** After `kill -9`, with
  `state.1` cut in the middle of its data, the broker started with none of its 20 things, and only
  logged that it had removed 19 bytes. After a clean stop, it refuses to start on such a file.

### What else was tried, with nothing found
- 1,200 random houses with hyphens, and 5,901 events, against a separate checker. It judged where
  the hyphens were and that no two things sounded the same. In the half without numbers, it also
  judged refusals, fit and length.
- Other dashes, misplaced hyphens, decimals, number words, control characters, emoji, CR LF, lines
  of 2,047 to 2,049 bytes, a line cut off by a disconnection, and one that's split around an update.
- "It" after 29 s and 30.3 s, with a spared report between. A minute's silence. The 101st listener,
  and the ninth state.
- Eight connections racing to add the same thing. Ten appliances reporting through `SIGTERM`, which
  lost no confirmed report, and through `kill -9`, which lost no confirmed thing.
- A stalled listener: its count of missed updates, and a lost report being heard when repeated.
- Data saved by the first version (caf8134), reached through a link, replaced while in use, opened
  by a second broker, and with each file cut short or removed.

## 2027-01-08, of 5bba21c
The code is the same as in the review above, so its three bugs are still open. Here are three more,
each seen in the built program. The second is a new harm in the house of its bug 2, and the third is
close to its bug 1. Each case starts with an empty household.

### 1. A number with a letter after it, such as "12v" or "3a", is mixed up with another
    THING a charger, garage, 12v input, 24v output
    THING b charger, garage, 24v input, 12v output
    EVENT b has overheated

**Right:** `OK` to all three. NOTES.md says that "a phrase doesn't fit a thing that only has it with
another number", and README.md says that a number is a run of digits. `b` has no 12v input. Both are
accepted when they're written with `12 v` and `24 v`.

**Seen:** `ERR confusable a`, and then `ERR missing`, so that charger is never heard. NOTES.md's own
example fails in the same way if the room is "bedroom 3a": beside `heater, bedroom 2`, a
`heater, bedroom 3a, 2 kw` is refused.

It gives wrong answers without warning, too:
- After `THING c 12v input charger, garage, 24v output`, a listener that follows only
  `kind 24v input charger` should hear nothing of `EVENT c is on` (rule 5). It hears "The 12v input
  charger is on."
- A listener hears `EVENT a is on`, and `a` is then given `b`'s description. `FULL` should say "The
  last update is out of date." It says "The 12v input 24v output garage charger is on."

README.md only warns of phrases that have two numbers, and each of these has one.

### 2. Every listener's alarm waits for minutes while many appliances report
Use the smoke alarm and the 999 light switches of bug 2 above, with a connection for each. One
listener follows `all`, and another follows only `thing s`. Each switch sends one
`STATE t{i} power: is on`, as README.md tells it to after a restart. Half a second later, the alarm
sends `EVENT s is sounding`. Nobody sends `STATUS`.

**Right:** the second listener hears the alarm within a second or so. In the same house with a
letter before each number (`bedroom r1`, `g1-gang`…), all the reports take 0.6 s.

**Seen:** it heard the alarm after **137 s**, and after 151 s in another run, though it follows none
of the switches. With 300 switches it waits 12 s, and with 100, 0.8 s, so only a large installation
would wait for minutes. The review above found only the listener that asked to be held up, so try
this case as well when that's mended.

### 3. A number in two words is taken for one of its words
    THING c fan, hall, twenty-inch
    THING d fan, hall, twenty-four-inch
    EVENT d is on

**Right:** `OK` to all three, by the same rule as in bug 1. NOTES.md counts English words as numbers,
and twenty-four isn't twenty. `20-inch` and `24-inch` are both accepted.

**Seen:** `ERR confusable c`, and then `ERR missing`. The second of each of these is refused too:
- `valve, garden, zone twenty` and `valve, garden, zone twenty-one`
- `heater, bedroom twenty, two kw` and `heater, bedroom twenty-two`

And a listener that follows only `kind twenty-inch fan` hears a `twenty-four-inch fan, hall`.

### For the owner to decide
- **A slow device can be about 15,000 sentences behind, and not 1,000.** Sentences in the network's
  buffers don't count as waiting. A device that had stopped reading lost none of 5,000 short updates.
  After 50,000 and then an alarm, it was given 15,718 sentences before the alarm, starting with the
  oldest. That's hours of speech.
- **A device that far behind can be disconnected while it's still reading.** One that read about a
  sentence a second was cut off after 61 s, without the alarm or "You missed…".
- **While the disk is failing, an unchanged `THING` gets `ERR down`.** Events still work, but an
  appliance that repeats its `THING` until it gets `OK` would never send one.
- **An `EVENT` can leave a state misheard.** After `STATE d door: is closed` and `EVENT d is open`,
  the same `STATE` is spared, so the last thing heard is that the door is open.
- **A feature that's a bare number clashes with the room's number.** Beside `radiator, bedroom 1, 1`,
  a `radiator, bedroom 1, 2` is refused. `left 1` and `left 2` are accepted.
- **A semicolon doesn't end "it".** "It is open; the cat is out." is followed by "It is closed."
- **"It" survives a change that's undone,** as when a thing is moved and moved back, or is removed and
  added again, within the 30 seconds. NOTES.md says that a change ends it, but it's the right thing.
- **An older broker's pair with the same full description can't repeat its `THING` lines.** Both get
  `ERR confusable`, though README.md says that repeating does no harm. Their events are still heard.

### What else was tried, with nothing found
- Rule 13: 60,000 random requests from three connections got the same replies and sentences from
  this broker as from the last one without hyphens (87f7249).
- Rule 9: 30 random households of about 500 things, saved by five older versions, half of them ended
  by `kill -9`. Every thing was heard, no two sounded the same, and each could repeat its `THING`.
- Writes that really fail, and then work again. States were kept, and no refused thing appeared.
- 24,000 connections that each added, reported and removed a thing. Memory stayed under 7 MB, the
  data folder didn't keep growing, and another thing's state was kept.
- 1,000 appliances sending eight states each to ten listeners, before and after a crash: 2.5 s at
  most, with none missed. An alarm among floods of events and slow listeners waited 0.5 s at most.
- 100 stalled listeners with the largest updates, which took 460 MB, and a shutdown with them.
- 100 listeners reconnecting at once, a client that closes its sending side, ids that look like HTTP
  paths, half a line across a 40 s stall, and an appliance that's silent for 130 s in mid-line.
