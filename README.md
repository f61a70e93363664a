# Brief spoken household updates

A TCP broker between appliances and talking devices. It words each event for each listener, with the
shortest description that singles the thing out among those that the listener follows, or with "it"
if that listener has just heard about it.

    stet build
    tmp/main --listen 127.0.0.1:7070 --data data

There's no sign-in or encryption, so only listen on a network that you trust.

## An example
One connection can play both parts, as with `nc 127.0.0.1 7070`. Type the lines marked `>`.

    > THING oven oven, kitchen
    OK
    > THING lamp-1 lamp, living room, tall, red
    OK
    > THING lamp-2 lamp, living room, short, red
    OK
    > FOLLOW all
    OK
    > EVENT oven has reached 180 degrees
    OK
    SAY The oven has reached 180 degrees.
    > EVENT lamp-1 is on
    OK
    SAY The tall lamp is on.
    > EVENT lamp-1 is dimmed to 40%
    OK
    SAY It is dimmed to 40%.
    > FULL
    SAY The tall red living room lamp is dimmed to 40%.
    OK

## The protocol
A request is one line of UTF-8, and gets one `OK` or `ERR` line. A listener is also sent lines that
begin with `SAY`, at any time, and should read out the rest of each.

| Request | What it does |
|-|-|
| `THING id kind, room[, feature]…` | Adds a thing, or describes it again. Things survive a restart. |
| `REMOVE id` | Forgets a thing. |
| `EVENT id message` | Publishes an event. The message is the sentence without its subject. |
| `FOLLOW topic` | Follows `all`, `room ROOM`, `kind KIND` or `thing ID`, until the connection ends. |
| `UNFOLLOW topic` | Undoes the `FOLLOW` of that same topic. |
| `FULL` | Says this listener's last update again, with the thing's whole description. |

An id is up to 64 visible ASCII characters, and is never spoken. A kind, a room or a feature is up
to six words of up to 40 bytes, made of letters and digits, with `'` or `.` allowed inside. A thing
has up to six features. A message, and the last word of a kind, begin with a letter.

A number in a `THING` can't contain a comma, so write `1200 watt` or `1.5 litre`. Where a comma
separates two numbers, put a space after it, as in `bedroom 2, 100 watt`. A message may have any
number.

| Reply | Meaning |
|-|-|
| `ERR bad PART` | That part of the request is missing or malformed. |
| `ERR bad number` | The description has a comma between two digits. |
| `ERR missing` | There's no such thing, or that topic isn't followed. |
| `ERR confusable ID` | The thing couldn't be told from that one. Give each a feature that the other lacks. |
| `ERR full` | There are already 1,000 things, 100 listeners, or 100 topics for this listener. |
| `ERR down` | The disk failed, and the change may not have been saved. Send it again. |
| `ERR unknown`, `ERR long`, `ERR busy` | It isn't a command, it's over 2,048 bytes, or the broker has no room. The connection is closed. |

## What's proved
- The description chosen for an event fits its subject, and no other thing that the listener
  follows. No other choice of the subject's room and features does that in fewer words.
- It's made of the subject's own kind, room and features, each one whole, so their numbers are
  unchanged. Joining them into text is only tested.
- An update begins with "It" exactly when the conversation's last sentence had the same subject,
  and was less than 30 seconds ago. Spotting a second sentence inside a message is only tested.
- The event's message follows the subject byte for byte, numbers included, with at most a full stop
  added.
- `FULL` repeats the last update with the room and every feature, unless that description no longer
  singles out its subject among the things that are followed.

That no two things are confusable, so that each has a description, is checked before every save.

The rest is only tested. That includes parsing, which things a topic covers, that each connection
has its own conversation and is sent just its sentences, the order of updates, stalled listeners,
and that things survive a crash. src/model.tests judges random days against a plain model, and
test/run.stet tries the built program at its limits.

## The code
- **talk** handles a connection, and **protocol** parses its lines.
- **household** saves the things. **audience** has each listener's **topics** and waiting updates.
- **descriptions** says what a description fits, **lineup** finds the shortest, and **updates** does
  that for each listener when an event is published.
- **conversation** chooses between that description and "it" as the sentence is sent.
