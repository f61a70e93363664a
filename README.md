# Brief spoken household updates

A TCP broker between appliances and talking devices. It words each event for each listener, with the
shortest description that singles the thing out among those that the listener follows, or with "it"
if that listener has just heard about it. It holds the latest state of each thing, so a listener
hears just the changes, and can ask how things stand.

    stet build
    tmp/main --listen 127.0.0.1:7070 --data data

There's no sign-in or encryption, so only listen on a network that you trust.

## An example
One connection can play both parts, as with `nc 127.0.0.1 7070`. Type the lines marked `>`.

    > THING oven oven, kitchen
    OK
    > THING lamp-1 lamp, living room, tall, red
    OK
    > THING lamp-2 lamp, living room, short, red
    OK
    > FOLLOW all
    OK
    > EVENT oven has reached 180 degrees
    OK
    SAY The oven has reached 180 degrees.
    > EVENT lamp-1 is on
    OK
    SAY The tall lamp is on.
    > EVENT lamp-1 is dimmed to 40%
    OK
    SAY It is dimmed to 40%.
    > FULL
    SAY The tall red living room lamp is dimmed to 40%.
    OK
    > STATE oven door: is closed
    OK
    SAY The oven is closed.
    > STATE oven door: is closed
    OK
    > STATUS room kitchen
    SAY It is closed.
    OK

## The protocol
A request is one line of UTF-8, and gets one `OK` or `ERR` line. A listener is also sent lines that
begin with `SAY`, at any time, and should read out the rest of each.

| Request | What it does |
|-|-|
| `THING id kind, room[, feature]…` | Adds a thing, or describes it again. Things survive a restart. |
| `REMOVE id` | Forgets a thing. |
| `EVENT id message` | Publishes an event. The message is the sentence without its subject. |
| `STATE id name: message` | Reports how one aspect of a thing stands. A follower hears it like an event, unless it has been given that state since the message last changed. |
| `CLEAR id name` | Silently forgets one state. |
| `FOLLOW topic` | Follows `all`, `room ROOM`, `kind KIND` or `thing ID`, until the connection ends. |
| `UNFOLLOW topic` | Undoes the `FOLLOW` of that same topic. |
| `STATUS topic` | Says every state of the things that the topic covers and this listener follows, in order of room, id and name, or else "There is nothing to report." |
| `FULL` | Says this listener's last update again, with the thing's whole description. |

An id is up to 64 visible ASCII characters, and is never spoken. A kind, a room or a feature is up
to six words of up to 40 bytes, made of visible letters and digits, with `'` or `.` allowed inside.
Between two letters, `’` is taken as `'`, and `İ` is always taken as `i`. A word that needs a
separate mark, such as a Hindi vowel sign or a Thai tone mark, is refused. So are the few letters
that Unicode splits into a letter and a mark, such as `ज़`.

A thing has up to six features. A message, and the last word of a kind, begin with a letter. So does
what follows that word's last hyphen, so give a `smoke alarm-2` its number as a feature. A state's
name is 1 to 32 of `a`–`z` and `0`–`9`, and is never spoken.

A word may also have up to three hyphens (`-`), each directly between two letters or digits, as in
`Wi-Fi router` or `4-slice`. No other dash is allowed. It's said with its hyphens, which count
towards its 40 bytes, and it counts as one word. But a hyphen sounds like a space, so it can't tell
two things apart, and `en-suite` and `en suite` are the same room.

A number in a `THING` can't contain a comma, so write `1200 watt` or `1.5 litre`. Where a comma
separates two numbers, put a space after it, as in `bedroom 2, 100 watt`. A message may have any
number.

| Reply | Meaning |
|-|-|
| `ERR bad FIELD` | That field of the request is missing or malformed. |
| `ERR bad number` | The description has a comma between two digits. |
| `ERR missing` | There's no such thing or state, or that topic isn't followed. |
| `ERR confusable ID` | The thing couldn't be told from that one. Give each a feature that the other lacks. |
| `ERR full` | There are already 1,000 things, 100 listeners, eight states for this thing, or 100 topics for this listener. Or its `kind` topics with that noun would have over 60 words in all, which is enough for 30 such as `smoke alarm`. |
| `ERR down` | The disk failed, and the change may not have been saved. Or the broker is shutting down, and the event or report wasn't published. Send it again. |
| `ERR unknown`, `ERR long`, `ERR busy` | It's blank or isn't a command, it's over 2,048 bytes, or the broker can't take another connection. The connection is closed. |

## Numbered things
A phrase doesn't fit a thing that has it with other numbers, unless the thing also has it exactly.
So `zone 1-1` isn't `zone 1-2`, `twenty-inch` isn't `twenty-four-inch`, and `12v input` isn't
`24v input`. That goes for refusals, shortening, `FULL` and `kind` topics alike.

No rule gets every name right. These are still mixed up, so the second thing may be refused, or the
wrong `kind` topic may cover it:
- Numbers in digits stay separate, so the feature `zone 1` fits a thing with `zone 1-2`. An "and"
  splits a number too, so `zone one hundred` fits `zone one hundred and one`.
- Two numbers that end in different letters don't rule each other out, unless both are ordinals. So
  `bedroom 3a` fits a thing in `bedroom 3b` that has a `3a fuse`.
- A word that begins with a letter, such as `b2`, is only a number if it's an English number word.
  So `input b1, output b2` can't be told from `input b2, output b1`.
- The other words of the phrase have to be the same. So `bedroom 2` fits a `2 kw` heater in
  `bedroom number 3`.

And these are kept apart, though they may be meant as the same:
- Any other number in a phrase's place rules it out. So `kind 3d printer` doesn't cover a
  `second printer` with the feature `3d`, and `bedroom 2` doesn't fit `bedroom 1 and 2`.
- Only a number's last letter is compared, so `500w` and `2kw` rule each other out, and so do `2nd`
  and `3d`.
- A number is compared as it's written, so `20-inch` isn't `twenty-inch`, and `12v` isn't `12 v`.

## Writing an appliance
Send your `THING` whenever you connect, and then each `STATE`, since states aren't saved. It does no
harm to repeat either. Describing the thing differently, or removing it, forgets its states. Use
`EVENT` for what should be heard every time.

Once a connection has had `OK` for a `THING`, an `EVENT` or a `STATE`, it stays open through any
silence, and it isn't one of the 100 listeners.

A connection can still be lost, as when the broker restarts. If no reply comes to a request,
reconnect and send it again. An event whose `OK` was lost is then heard twice.

## Limits
- Sentences in the network's buffers don't count as waiting. So a stalled device can be many
  thousands behind, and can be disconnected while it's slowly catching up.
- A `STATUS` answer holds back that listener's updates until its `OK`, even an alarm.
- An `EVENT` doesn't change a state, so a repeated "is closed" is still spared after the event
  "is open".
- "Non-" is just another word, so a `non-dimmable` lamp can't be told from a `dimmable` one.
- While the disk is failing, even an unchanged `THING` gets `ERR down`.
- A data file that's cut short after a crash can lose its things, with only a line in the log.

## What's proved
**Descriptions**
- No request leaves two things in the household that can't be told apart. That's also checked before
  every save. The household takes a thing exactly when there's room and it can be told from the
  others.
- So an event's subject always has a description. This supposes that the store gives back what was
  saved. Picking the shortest can't panic, but listing and comparing the choices is only tested for
  panics. Nothing is proved about how long it takes.
- That description fits the subject, and no other thing that the listener follows when the event is
  published. No other choice of the subject's room and features does that in fewer words, apart from
  one that another followed thing could be given too. Which one wins a tie is only tested. The kind
  is always said whole.
- Two followed things, as they're described at one moment, never get the same words with the same
  commas, whether shortened or in full, even with hyphens taken as spaces. The exception is a pair
  that an older broker saved with the same full description. It's only tested that such a household
  is still heard.
- A hyphenated word is said whole and counts as one word, but its hyphens are compared as spaces. So
  a thing is refused if it differs from another only in having hyphens for spaces.
- No description says a room or a feature that its kind says already, unless that has a digit or a
  number word. Such a room still counts as named. Finding the digits and number words is only
  tested.
- A listener follows just the things that its topics cover, as NOTES.md defines them. `FOLLOW` and
  `UNFOLLOW` change just that topic, for just that listener, whether it has hyphens or spaces.
- No request is accepted with a kind whose noun doesn't begin with a letter.

These rules share one gap. They use "fits" as NOTES.md defines it, except for its rule that a phrase
doesn't fit a thing that only has it with another number. That rule is only tested, and "Numbered
things" above says where it stops.

**Numbers**
- A thing has the numbers that come after the id in its `THING` line, each one whole, and no others.
  A number is a run of digits, with any points, commas or apostrophes between two of them. This
  supposes that the library's lower case leaves numbers alone, which is tested on every Unicode
  character.
- A description is made of whole phrases of its subject. Its text has their words in order, and
  their numbers and no others. That numbers in words are kept apart is only tested.
- A message has every number that comes after the id in its `EVENT` line, or after the name in its
  `STATE` line. It's said byte for byte, with a full stop added unless it ends with `.`, `!` or `?`.

**Sentences**
- An update begins with "It" exactly when the conversation's last sentence had the same subject, was
  less than 30 seconds ago, and wasn't a message of several sentences, as NOTES.md defines those.
  Otherwise it begins with "The" and the description. This is proved for the stops `. ! ? … 。 ！ ？`,
  and only tested for Unicode's others.
- `FULL` repeats the last update with the room and every feature, other than those that the kind
  says. If that description no longer singles out its subject among the things that are followed,
  it says that the update is out of date.

**Delivery**
- An event is queued once for each listener that follows its subject, and for no other.
- While a listener is connected, its updates leave its queue once each and in order. They're only
  dropped when over 1,000 are owed, and then the oldest go, and "You missed…" comes in their place
  with the exact count.
- Updates are sent in rounds, before each request is read and after each accepted `FOLLOW` or
  `UNFOLLOW`. A round covers what was owed when it began, and ends however fast more arrive. It says
  each update that it takes once, worded as above. Less is proved of the updates that are waiting
  when a `STATUS` is answered (see below).
- An accepted `THING`, `EVENT` or `STATE` turns off its connection's limits on silence, and carrying
  out another request never turns them on. That the connection then stays open is only tested.

**States**

These are proved of one request at a time. It's only tested that they add up, over a whole day, to
"I'm only spared what I've been given" and "I never hear an older report after a newer one".
- A report is accepted exactly when its thing exists and has that name or room for it, other than in
  a shutdown. Its message is then the one that's held.
- A follower is spared a report exactly when that state counts as sent to it, or is still waiting
  for it. For every other follower, the report is queued once, after their other updates. A changed
  message is queued for every follower, and counts as sent to none.
- Taking a report from the queue counts just that report as sent, and to just that listener.
- `CLEAR` forgets just that state, and is refused exactly when it isn't held. Repeating a `THING`
  keeps the thing's states, and so does a change to another thing. A removed thing has none. That a
  different description forgets them, for good, is only tested.
- A `STATUS` answer covers just the things that are both asked about and followed, and has the
  message of each of their states. It's only tested that it has no other messages.
- `STATUS` says the listener's waiting updates, and then the answer. Only the number of those
  sentences is proved. It's only tested that they're the right ones, in the right order.
- An answer's descriptions are chosen as an event's are, among all that the listener follows. Each
  fits no other of those things, and has only its subject's numbers. Here it's only tested that
  there always is one.

## What's only tested
- The rest of parsing: that a valid line is accepted, and that its words become the right command,
  kind, room, features, message or topic, with `’` straightened, `İ` as `i`, and each hyphen where
  it was given.
- That a connection passes the proved functions the right values: its request, its own id and
  conversation, the current household and the time.
- That a listener is woken for its updates, that the bytes reach it, and that a stalled one delays
  nobody and is disconnected in the end. That a burst can't outrun one that reads at once.
- That a listener that's behind has its requests read between rounds, and gets the updates that were
  worded for its old topics before the `OK` that changes them.
- That things survive a crash, and what happens in a shutdown or when the disk fails.

src/model.tests judges random days against a plain model, with phrases of several words, numbers,
hyphens, rooms that share their words, every kind of topic, states, `STATUS` and `FULL`.
src/scenes/ and src/main.tests have the examples, races and failures, and test/run.stet tries the
built program at its limits.
test/numbered.stet times it in houses whose things differ only in their numbers. slow/hyphens.stet
tries its limits with hyphens in every word, and is run by hand:

    stet build && stet build slow/hyphens.stet -o tmp/hyphens
    (built=$PWD/tmp; cd "$(mktemp -d)" && PROGRAM=$built/main PORT=7071 $built/hyphens)

## The code
- **talk** handles a connection, and **protocol** parses its lines.
- **household** saves the things. **audience** has each listener's **topics**, and its **inbox** of
  waiting updates.
- **states** holds each thing's latest reports, and who has been sent them. **audience** decides who
  is spared one, and gathers the answer to a `STATUS`.
- **descriptions** says what a description fits, and **shortening** lists the shorter ones.
  **lineup** finds the shortest, and **updates** does that for each listener when an event is
  published.
- **rivals** finds the other things that a description might mean, and **soundalikes** finds
  whether another thing could be called the same.
- **conversation** chooses between that description and "it" as the sentence is sent.
- **numbers**, a part of **words**, has the rule about other numbers.
- **numerals** says what the claims mean by a number in digits, and has the lemmas about them.
