# Notes

## Rules that must always hold
1. A description fits exactly one of the things that I follow, and it's the one that the update is
   about. A phrase never fits a thing that only has it with another number.
2. I never hear a longer description than I need.
3. "It" is always the subject of the last sentence that this device was sent, and only while that's
   recent.
4. Shortening never changes a number.
5. I hear every update about what I follow, once and in order, or I'm told that I missed some. I
   hear no others.
6. When I ask for the last update in full, I get that update with nothing left out.
7. An appliance that has been accepted is never disconnected for being quiet.
8. Two things that I follow at the same moment never get the same spoken description.
9. Things that an older broker saved still load, and their events are heard.
10. I'm spared a report only if this device has been given that very state. No change in a thing
    that I follow is kept from me, unless I'm told that I missed some.
11. I never hear an older report of a state after a newer one.
12. A word that I hear has its hyphens just where they were given.

A report that isn't spared is an update, and so is each sentence of a `STATUS` answer that's about a
thing. So the rules about descriptions, "it" and numbers hold of them too.

## Other rules
These add to the ones that SPEC.md and README.md give.

### Words
- Kinds, rooms and features are compared and said with their case folded, so "Straße" is "strasse".
  Words that only sound alike are different, as "2" and "two" are, "anns" and "ann's", or "wifi" and
  "wi-fi".
- `’` and `İ` are replaced before a word's 40 bytes are counted, and so is an `İ` whose dot is sent
  as a separate mark. A `’` that isn't between two letters is refused. A message keeps its own.
- Other than in a description's length and in the limits, a hyphen is a space in every rule here.
  So "the dryer" fits a washer-dryer, a garage-door opener says "garage", "size twenty" and
  "two-slice" have a comma between them, `STATUS` orders "en-suite" as "en suite", and an `UNFOLLOW`
  of either undoes a `FOLLOW` of the other.

### What a description says
- A description is the whole kind, after any of the features and the room, so the only smoke alarm
  is still "the smoke alarm". Its length is counted in words. A tie goes to the one with the room,
  and then to the features that were given first.
- A room or a feature isn't said, even by `FULL`, if its words stand together and in order in the
  kind, unless it has a digit or a number word. It still counts as named, and adds no length. So a
  garage door in the garage is "the garage door", which names its room.
- A comma separates two numbers that would otherwise meet in a description, whether they're in
  digits or in English words.
- A description is chosen when its event is published. So a listener that's behind may hear "the
  lamp" after a second lamp has been added, or after that lamp has been removed.

### What a description fits
- A description fits a thing that has the same noun and all of its words, wherever they were filed.
  The noun is the kind's last word. So "the lamp" fits a desk lamp.
- The first exception is the rule about other numbers, in README.md's "Numbered things". There, a
  number is any word that begins with a digit, or a run of number words in one phrase. A thing has a
  phrase exactly if it has the words together, in order, and with each number whole. It has the
  phrase with other numbers if it does either number for number or word for word. So neither
  "zone 1" nor "zone 1-2" fits a thing in zone twenty-one, even if it has a 1 and a 2.
- The second is that a description that names its subject's room doesn't fit a thing in a room with
  a longer name, which has all of those words and another. "The bedroom lamp" isn't in the guest
  bedroom. That doesn't apply if the description has every word of the longer name, or if the other
  thing's kind and features have every word of the shorter one.
- If either of two things' full descriptions fits the other, the one that comes second is refused,
  and its events aren't heard. So a plain kitchen lamp can't be beside a red one.
- Two things might be called the same, though neither description fits the other: "the bedroom 2 bar
  heater" may be a bar heater in "bedroom 2", or a "bedroom" heater with "2 bar". Rule 8 wins over
  rule 2, so neither is shortened to those words for a listener that follows both. If that's both
  things' full description, the second is refused.
- `FOLLOW kind alarm` covers whatever "the alarm" fits, such as a smoke alarm. A room has to match
  exactly. A topic needn't cover anything yet.

### "It" and `FULL`
- "It" comes less than 30 seconds after the last sentence was worded, if that had the same subject,
  even as "it" or from `FULL`. There's no "it" after the thing's description changes, after one of
  the broker's own remarks, or after a message of several sentences, which is one with a stop before
  its end. A stop is `…` or one of Unicode's sentence terminals, such as `. ! ? ‼ 。`, but not a
  decimal point, as in "1.5" or "-.5". Things are singular, so there's no "they".
- `FULL` repeats the last update that was sent, even to a listener that's behind. With nothing to
  repeat, it says "There has been no update yet." If that update's full description no longer
  singles out its subject, as when that's removed, moved or unfollowed, it says "The last update is
  out of date."

### Listeners and connections
- A listener is one connection, and nothing that one device said is taken as heard from another.
  It's one of the 100 from its first `FOLLOW` until it ends, even if it unfollows everything.
- Events aren't saved. `OK` means that the update is queued for those who are connected, and a
  device hears nothing of what happened while it was away.
- A listener that falls over 1,000 updates behind loses the oldest, and hears "You missed 12
  updates." in their place. One whose connection takes none of a waiting sentence for 60 seconds is
  disconnected.
- While a listener's backlog of over 100 updates is growing or shrinking quickly, events and reports
  are paused for a millisecond at a time, so that a burst can't outrun a device that reads at once.
- A listener that's behind is still answered, and the `OK` of a `FOLLOW` or an `UNFOLLOW` comes
  after the updates that were queued before it.
- Once a shutdown begins, the listeners have half a second to take what's queued for them.
- A connection that has had no `OK` for a `THING`, an `EVENT` or a `STATE` is closed if it stops for
  30 seconds in the middle of a line. Unless it's a listener, it's also closed after 60 seconds of
  silence.

### States
- A state's name ends at the first colon after the id, which needs no space after it. Its message is
  compared byte for byte, without the spaces around it.
- A state has been given to a device if, since its message last changed, it has been sent to that
  connection or is waiting for it. One that was lost by falling behind wasn't given. One that was
  given stays so through an `UNFOLLOW`.
- A spared report leaves "it", the 30 seconds and `FULL` alone, and is never counted as missed.
- A thing's states are forgotten at the moment when its removal or its different description is
  saved. Another order of the features is different, and here so is a hyphen in place of a space,
  but other capitals or spacing aren't. A report that's already queued is still sent, and `FULL` can
  still repeat it.
- A `STATUS` answer is how things stood at one moment. It comes after the updates that were queued
  before that, and later updates can't push out either those or any of the answer.
- Whatever is wrong with its topic, `STATUS` gets `ERR bad topic`, even where `FOLLOW` would get
  `ERR bad room`, `ERR bad kind` or `ERR bad id`.

### What an older broker saved
- A thing whose `THING` would now be refused is heard as it was saved, until it's described
  differently. One from a line with "1,200 watt" has the two features "1" and "200 watt". Two with
  the same full description may sound the same. A "smoke alarm-2" has the noun "2", so no `kind`
  topic covers it.
