# Brief spoken household updates

This program is for someone who can't see well, and who hears about their home through talking
devices. It spares them long and repetitive announcements. In place of "The tall red living room
lamp is on", they hear "The tall lamp is on" if that's enough to tell which lamp, or "It is on" if
they have just heard about that lamp. They don't hear a report again until it changes, and they can
ask for the last update in full, or ask how things stand.

It's a small TCP server, called the *broker*. *Appliances* connect to it to describe *things*, such
as a lamp, and to say what happens to them. Each talking device connects as a *listener*, chooses
which things to follow, and is sent sentences to read out. The broker itself makes no sound.

## Running it
With the Stet toolchain installed, run this in the project's folder:

    stet build
    tmp/main --listen 127.0.0.1:7070 --data data

The broker runs until you stop it with Ctrl-C, and it saves the household's things in the folder
`data`. There's no sign-in or encryption, so only listen on a network that you trust.

## An example
One connection can play both an appliance and a listener. Start the broker with no data, run
`nc 127.0.0.1 7070` in another terminal, and type the lines marked `>`, without that mark. "It" only
comes within 30 seconds of the last sentence, so if you take longer, the thing is named again.

    > THING oven oven, kitchen
    OK
    > THING lamp-1 lamp, living room, tall, red
    OK
    > THING lamp-2 lamp, living room, short, red
    OK
    > FOLLOW all
    OK
    > EVENT oven has reached 180 degrees
    OK
    SAY The oven has reached 180 degrees.
    > EVENT lamp-1 is on
    OK
    SAY The tall lamp is on.
    > EVENT lamp-1 is dimmed to 40%
    OK
    SAY It is dimmed to 40%.
    > FULL
    SAY The tall red living room lamp is dimmed to 40%.
    OK
    > STATE oven door: is closed
    OK
    SAY The oven is closed.
    > STATE oven door: is closed
    OK
    > STATUS room kitchen
    SAY It is closed.
    OK

## The protocol
A request is one line of UTF-8, and gets one `OK` or `ERR` line. A listener is also sent lines that
begin with `SAY`, at any time, and should read out the rest of each.

| Request | What it does |
|-|-|
| `THING id kind, room[, feature]…` | Adds a thing, or describes it again. Things survive a restart. |
| `REMOVE id` | Forgets a thing. |
| `EVENT id message` | Publishes an event. The message is the sentence without its subject. It's said byte for byte, with a full stop added unless it ends with `.`, `!` or `?`. |
| `STATE id name: message` | Reports how one aspect of a thing stands. A follower hears it like an event, unless it has been given that state since the message last changed. |
| `CLEAR id name` | Silently forgets one state. |
| `FOLLOW topic` | Follows `all`, `room ROOM`, `kind KIND` or `thing ID`, until the connection ends. |
| `UNFOLLOW topic` | Undoes the `FOLLOW` of that same topic. |
| `STATUS topic` | Says every state of the things that the topic covers and this listener follows, in order of room, id and name, or else "There is nothing to report." |
| `FULL` | Says this listener's last update again, with the thing's whole description. |

An id is up to 64 visible ASCII characters, and is never spoken. A kind, a room or a feature is up
to six words of up to 40 bytes, made of visible letters and digits, with `'` or `.` allowed inside.
Between two letters, `’` is taken as `'`, and `İ` is always taken as `i`. A word that needs a
separate mark, such as a Hindi vowel sign or a Thai tone mark, is refused. So are the few letters
that Unicode splits into a letter and a mark, such as `ज़`.

A thing has up to six features. A message, and the last word of a kind, begin with a letter. So does
what follows that word's last hyphen, so give a `smoke alarm-2` its number as a feature. A state's
name is 1 to 32 of `a`–`z` and `0`–`9`, and is never spoken.

A word may also have up to three hyphens (`-`), each directly between two letters or digits, as in
`Wi-Fi router` or `4-slice`. No other dash is allowed. It's said with its hyphens, which count
towards its 40 bytes, and it counts as one word. But a hyphen sounds like a space, so it can't tell
two things apart, and `en-suite` and `en suite` are the same room.

A number in a `THING` can't contain a comma, so write `1200 watt` or `1.5 litre`. Where a comma
separates two numbers, put a space after it, as in `bedroom 2, 100 watt`. A message may have any
number.

| Reply | Meaning |
|-|-|
| `ERR bad FIELD` | That field of the request is missing or malformed. |
| `ERR bad number` | The description has a comma between two digits. |
| `ERR missing` | There's no such thing or state, or that topic isn't followed. |
| `ERR confusable ID` | The thing couldn't be told from that one. Give each a feature that the other lacks. |
| `ERR full` | There are already 1,000 things, 100 listeners, eight states for this thing, or 100 topics for this listener. Or its `kind` topics with that noun would have over 60 words in all, which is enough for 30 such as `smoke alarm`. |
| `ERR down` | The disk failed, and the change may not have been saved. Or the broker is shutting down, and the event or report wasn't published. Send it again. |
| `ERR unknown`, `ERR long`, `ERR busy` | It's blank or isn't a command, it's over 2,048 bytes, or the broker can't take another connection. The connection is closed. |

## Numbered things
A phrase doesn't fit a thing that has it with other numbers, unless the thing also has it exactly.
So `zone 1-1` isn't `zone 1-2`, `twenty-inch` isn't `twenty-four-inch`, and `12v input` isn't
`24v input`. That goes for refusals, shortening, `FULL` and `kind` topics alike.

No rule gets every name right. These are still mixed up, so the second thing may be refused, or the
wrong `kind` topic may cover it:
- Numbers in digits stay separate, so the feature `zone 1` fits a thing with `zone 1-2`. An "and"
  splits a number too, so `zone one hundred` fits `zone one hundred and one`.
- Two numbers that end in different letters don't rule each other out, unless both are ordinals. So
  `bedroom 3a` fits a thing in `bedroom 3b` that has a `3a fuse`.
- A word that begins with a letter, such as `b2`, is only a number if it's an English number word.
  So `input b1, output b2` can't be told from `input b2, output b1`.
- The other words of the phrase have to be the same. So `bedroom 2` fits a `2 kw` heater in
  `bedroom number 3`.

And these are kept apart, though they may be meant as the same:
- Any other number in a phrase's place rules it out. So `kind 3d printer` doesn't cover a
  `second printer` with the feature `3d`, and `bedroom 2` doesn't fit `bedroom 1 and 2`.
- Only a number's last letter is compared, so `500w` and `2kw` rule each other out, and so do `2nd`
  and `3d`.
- A number is compared as it's written, so `20-inch` isn't `twenty-inch`, and `12v` isn't `12 v`.

## Writing an appliance
Send your `THING` whenever you connect, and then each `STATE`, since states aren't saved. It does no
harm to repeat either. Describing the thing differently, or removing it, forgets its states. Use
`EVENT` for what should be heard every time.

Once a connection has had `OK` for a `THING`, an `EVENT` or a `STATE`, it stays open through any
silence, and it isn't one of the 100 listeners.

A connection can still be lost, as when the broker restarts. If no reply comes to a request,
reconnect and send it again. An event whose `OK` was lost is then heard twice.

## Limits
- Sentences in the network's buffers don't count as waiting. So a stalled device can be many
  thousands behind, and can be disconnected while it's slowly catching up.
- A `STATUS` answer holds back that listener's updates until its `OK`, even an alarm.
- An `EVENT` doesn't change a state, so a repeated "is closed" is still spared after the event
  "is open".
- "Non-" is just another word, so a `non-dimmable` lamp can't be told from a `dimmable` one.
- While the disk is failing, even an unchanged `THING` gets `ERR down`.
- A data file that's cut short after a crash can lose its things, with only a line in the log.

## What's proved, and what's only tested
Stet's prover has checked that these hold for every input, within the bounds that the next section
gives.
- An event's description fits its subject, and no other thing that the listener follows when it's
  published. No shorter one would do, unless another of those things could be called that too.
- A thing is refused if it couldn't be told from another, and two things that a listener follows at
  one moment are never called the same.
- Shortening never changes a number that's written in digits, and a message is said as it came.
- "It" is only used for the subject of the last sentence, and only within 30 seconds.
- `FULL` repeats the last update with the whole description, or says that it's out of date.
- An event is queued once for each listener that follows its subject, and for no other. Updates
  leave that queue in order, and any that are dropped are counted in a "You missed…".
- A listener is spared a report only if that very state counts as sent to it, or is waiting for it.

These are only tested:
- The rule in "Numbered things", which keeps "bedroom 2" from fitting a thing in bedroom 3.
- Most of parsing: that a valid line is accepted, and that its words become the right request.
- That a connection passes the proved functions the right values, such as its own conversation, the
  current household and the time.
- That the sentences reach a device, that a stalled one delays nobody and is disconnected in the
  end, and that a burst can't outrun one that reads at once.
- That things survive a crash, and what happens in a shutdown or when the disk fails.
- How long anything takes.

### Where the proofs stop
**Descriptions.** The proofs use "fits" and the topics as NOTES.md defines them, but they take the
rule about other numbers on trust. They show that the household takes a thing exactly when it has
the capacity and the thing can be told from the others, which is also checked before every save. So
an event's subject always has a description, supposing that the store gives back what was saved.
Picking that description can't panic, but listing and comparing the choices is only tested for
panics, and so is which one wins a tie. Two things that an older broker saved with the same full
description may sound the same, and it's only tested that they're still heard.

**Words.** It's proved that a hyphen can't tell two things apart, and that no request is accepted
with a kind whose noun doesn't begin with a letter. A description has the whole kind, and doesn't
repeat a room or a feature that the kind says, unless that has a digit or a number word. Finding
those is only tested, and so is what becomes of each `’`, `İ` and hyphen in a request.

**Numbers.** The proofs are about runs of digits, with any points, commas or apostrophes between two
of them. A thing or a message keeps those of its request whole, and a description has only its
subject's. This supposes that the library's lower case leaves them alone, which is tested on every
Unicode character. It's only tested that numbers in words are kept apart.

**Sentences.** There's no "it" after a message of several sentences. That's proved for the stops
`. ! ? … 。 ！ ？`, and only tested for Unicode's others.

**Delivery.** While a listener is connected, updates are only dropped when over 1,000 are owed, and
then the oldest go. The rest are sent in rounds between its requests, and a round ends however fast
more arrive. `FOLLOW` and `UNFOLLOW` are proved to change just that topic, for just that listener.
It's only tested that a listener that's behind has its requests read, and that the updates for its
old topics come before the `OK` that changes them. An accepted `THING`, `EVENT` or `STATE` is proved
to turn off the connection's limits on silence, but it's only tested that it then stays open.

**States.** These proofs are about one request at a time. A changed message is queued for every
follower, `CLEAR` forgets just one state, a repeated `THING` keeps the states, and a removed thing
has none. It's only tested that a different description forgets them for good, and that over a whole
day a listener is only spared what it was given, and never hears an older report after a newer one.

**`STATUS`.** An answer is proved to cover just the things that are both asked about and followed,
to have each of their states, and to describe them as an event would. It's only tested that there
always is a description, and that the answer has no other messages. Of the sentences that are sent,
which begin with the listener's waiting updates, only the number is proved, and not that they're the
right ones in the right order.

## Running the checks
    stet prove --thorough
    stet test --thorough --scripts

The scripts have time limits, so give them `--thorough`, without which the broker that they run is
several times slower.

- Most modules have tests beside them, and src/helpers.tests makes things for those.
- src/scenes/ runs the whole broker on a simulated network, disk and clock, with a file for each
  subject and their helpers in harness.tests. src/main.tests does that for saving and stopping.
- src/model.tests plays random days, and judges each sentence against a plain model.
- test/run.stet tries the built program at its limits, and test/numbered.stet times it in houses
  whose things differ only in their numbers. test/client.stet and test/full_house.stet have what the
  scripts share.

slow/hyphens.stet tries the limits with hyphens in every word, and is run by hand:

    stet build && stet build slow/hyphens.stet -o tmp/hyphens
    (built=$PWD/tmp; cd "$(mktemp -d)" && PROGRAM=$built/main PORT=7071 $built/hyphens)

## The code
The modules are in src/. NOTES.md has the rules that they keep.

| Module | What it does |
|-|-|
| **main** | Reads the options, opens the saved data and listens. |
| **talk** | Handles one connection's requests, and sends its updates between the replies. |
| **protocol** | Parses a line into a request. |
| **rejection** | Lists the reasons for refusing a request, with their replies. |
| **household** | Saves the things, and refuses one that can't be told from another. |
| **audience** | Keeps the listeners, queues their updates, decides who is spared a report, and gathers the answer to a `STATUS`. |
| **topics** | Says which things a listener follows. |
| **inbox** | Holds one listener's waiting updates. |
| **states** | Holds each thing's latest reports, and who has been sent them. |
| **updates** | Gives an event or a state the description that one listener needs. |
| **conversation** | Chooses between that description and "it", as the sentence is sent. |
| **lineup** | Picks the shortest description that could mean nothing else. |
| **shortening** | Lists the ways to shorten a full description. |
| **rivals** | Finds the other things that those descriptions might mean. |
| **soundalikes** | Finds whether a thing that a description doesn't fit could still be called the same. |
| **descriptions** | Says how a description is worded, and what it fits. |
| **things** | Says what a thing is, and which phrases are true of it. |
| **words** | Parses a phrase into the words that are said and the parts that are compared. |
| **numbers** | Has the rule about other numbers. It's a part of **words**. |
| **numerals** | Says what the proofs mean by a number in digits, and has the lemmas about them. |
