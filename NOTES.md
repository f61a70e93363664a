# Notes

## Open questions
- Do `500w` and `2kw` "end in different letters"? The ticket on numbered things only gives `3d` and
  `4k`. Just the last letter is compared, since that mixes up fewer things: a "500w input" isn't
  taken for a "2kw input". The price is that `2nd` and `3d` can rule each other out too.

## Rules that must always hold
1. A description fits exactly one of the things that I follow, and it's the one that the update is
   about. A phrase never fits a thing that only has it with another number.
2. I never hear a longer description than I need.
3. "It" is always the subject of the last sentence that this device was sent, and only while that's
   recent.
4. Shortening never changes a number.
5. I hear every update about what I follow, once and in order, or I'm told that I missed some. I
   hear no others.
6. When I ask for the last update in full, I get that update with nothing left out.
7. An appliance that has been accepted is never disconnected for being quiet.
8. Two things that I follow at the same moment never get the same spoken description.
9. Things that an older broker saved still load, and their events are heard.
10. I'm spared a report only if this device has been given that very state. No change in a thing
    that I follow is kept from me, unless I'm told that I missed some.
11. I never hear an older report of a state after a newer one.
12. A word that I hear has its hyphens just where they were given.
13. Where no thing and no topic has a hyphenated word, everything sounds as it did before hyphens
    were allowed, apart from what the rules below say about other numbers and about `İ`.

A report that isn't spared is an update, and so is each sentence of a `STATUS` answer that's about a
thing. So the rules about descriptions, "it" and numbers hold of them too.

## Other rules
- A description is the kind, after any of the features and the room. Its length is counted in words.
  A tie goes to the one with the room, and then to the features that were given first.
- A kind is never cut to its noun, so the only smoke alarm is still "the smoke alarm".
- A room or a feature isn't said, even by `FULL`, if its words stand together and in order in the
  kind, unless it has a digit or a number word. It still counts as named, and adds no length. So a
  garage door in the garage is "the garage door", which names its room.
- A description fits a thing that has the same noun and all of its words, wherever they were filed.
  So "the lamp" fits a desk lamp.
- But a phrase doesn't fit a thing that has it with other numbers, unless the thing also has it
  exactly: together, in order, and with each number whole. "The bedroom 2 heater" isn't the 2 kw
  heater in bedroom 3, and "zone 1-1" isn't zone 1-2.
- Number words that stand next to each other in one phrase are one number, so "twenty-inch" doesn't
  fit a twenty-four-inch fan. Numbers in digits stay separate, so "zone 1" fits zone 1-2.
- For that rule, a number is a number word, or any word that begins with a digit, such as "12v". But
  two that end in different letters don't take each other's place, unless both are ordinals, so "the
  4k tv" fits a 3d tv that's also 4k.
- A thing also has a phrase with other numbers if it does word for word. So "zone 1-2" doesn't fit a
  thing in zone twenty-one, even if it has a 1 and a 2. An older broker may have saved such a pair.
- Nor does a description that names its subject's room fit a thing in a room with a longer name,
  which has all of those words and another. "The bedroom lamp" isn't in the guest bedroom. That
  doesn't apply if the description has every word of the longer name, or if the other thing's kind
  and features have every word of the shorter one.
- If either of two things' full descriptions fits the other, the one that comes second is refused,
  and its events aren't heard. So a plain kitchen lamp can't be beside a red one.
- Two things might be called the same, though neither description fits the other: "the bedroom 2 bar
  heater" may be a bar heater in "bedroom 2", or a "bedroom" heater with "2 bar". Rule 8 wins over
  rule 2, so neither is shortened to those words for a listener that follows both. If that's both
  things' full description, the second gets `ERR confusable`. Such a pair that an older broker saved
  is still heard, and may sound the same until one of them is described differently.
- Words that only sound alike are different, as "2" and "two" are, "anns" and "ann's", or "wifi" and
  "wi-fi".
- A hyphenated word is one word for a description's length and for every limit. In all the other
  rules here, its hyphens are taken as spaces, and a hyphen can't tell two things apart. So "the
  dryer" fits a washer-dryer, a garage-door opener says "garage", and "size twenty" and "two-slice"
  have a comma between them.
- "En-suite" and "en suite" are one room, also in the order of a `STATUS` answer. Topics that differ
  only in that way are one topic, so an `UNFOLLOW` of either undoes a `FOLLOW` of the other.
- A description has to fit just one thing when its event is published. A listener that's behind may
  hear "the lamp" after a second lamp has been added.
- `FOLLOW kind alarm` covers whatever "the alarm" fits, such as a smoke alarm. A room has to match
  exactly. A topic needn't cover anything yet.
- Kinds, rooms and features are compared and said with their case folded, so "Straße" is "strasse".
  `İ` is `i`, even in counting a word's 40 bytes, and even if its dot is sent as a separate mark.
- Between two letters of a kind, a room or a feature, in a thing or a topic, `’` is `'`, even in
  counting a word's 40 bytes. Anywhere else in one it's refused. A message keeps its own.
- A comma separates two numbers that would otherwise meet in a description, whether they're in
  digits or in English words.
- A thing that an older broker saved from a line with "1,200 watt" keeps its two features, "1" and
  "200 watt", until it's described again.
- A thing that an older broker saved as a "smoke alarm-2" is still heard, but its noun is "2", so no
  `kind` topic covers it. Repeating its `THING` gets `ERR bad kind`, and leaves it as it is.
- Things are singular. There's no "they".
- An update is sent even if its subject is removed right afterward.
- A listener is one connection. Nothing that one device said is taken as heard from another.
- "Recent" is less than 30 seconds, from the wording of one sentence to that of the next.
- Each sentence about a thing starts the 30 seconds again, including one with "it" or from `FULL`.
  There's no "it" after the thing's description changes, after a message of several sentences, or
  after one of the broker's own remarks.
- A message has several sentences if it has a stop before its end, other than a decimal point, as in
  "1.5" or "-.5". A stop is `…` or one of Unicode's sentence terminals, such as `. ! ? ‼ 。`.
- With nothing to repeat, `FULL` says "There has been no update yet." If the last update's full
  description no longer singles out its subject, as when that's removed, moved or unfollowed, it
  says "The last update is out of date."
- A listener that falls over 1,000 updates behind loses the oldest, and hears "You missed 12
  updates." in their place. One whose connection takes none of a waiting sentence for 60 seconds is
  disconnected.
- While a listener's backlog of over 100 updates is growing or shrinking quickly, events and reports
  are paused for a millisecond at a time, so that a burst can't outrun a device that reads at once.
- A listener that's behind is still answered. `FULL` repeats the last update that it was sent, and
  the `OK` of a `FOLLOW` or an `UNFOLLOW` comes after the updates that were queued before it.
- Events aren't saved. `OK` means that the update is queued for those who are connected, and a
  device hears nothing of what happened while it was away.
- Once a shutdown begins, events and reports are refused, and the listeners have half a second to
  take what's queued for them.
- A connection is one of the 100 listeners from its first `FOLLOW` until it ends, even if it
  unfollows everything.
- A connection that has had no `OK` for a `THING`, an `EVENT` or a `STATE` is closed if it stops for
  30 seconds in the middle of a line. Unless it's a listener, it's also closed after 60 seconds of
  silence.
- A state's name ends at the first colon after the id, which needs no space after it. Its message is
  compared byte for byte, without the spaces around it.
- A state has been given to a device if, since its message last changed, it has been sent to that
  connection or is waiting for it. One that was lost by falling behind wasn't given. One that was
  given stays so through an `UNFOLLOW`.
- A spared report leaves "it", the 30 seconds and `FULL` alone, and is never counted as missed.
- A thing's states are forgotten at the moment when its removal or its different description is
  saved. Another order of the features is different, and so is a hyphen in place of a space, but
  other capitals or spacing aren't. A report that's already queued is still sent, and `FULL` can
  still repeat it.
- A `STATUS` answer is how things stood at one moment. It comes after the updates that were queued
  before that, and its `OK` comes before any later ones. None of the answer is lost, and later
  updates can't push out those earlier ones.
- Whatever is wrong with its topic, `STATUS` gets `ERR bad topic`, even where `FOLLOW` would get
  `ERR bad room`, `ERR bad kind` or `ERR bad id`.
