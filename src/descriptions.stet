// Descriptions of things, such as "the tall kitchen lamp", and which things each one fits.
import ./numerals { ends_with_digit, numerals_in, numerals_in_each, starts_with_digit }
import ./soundalikes { are_soundalikes, may_sound_alike }
import ./things { Id, Kind, Thing, have_parts }
import ./words { Phrase, is_number_name }

// The details are features and a room, in the order that they're said. `room` is the subject's, if
// the description names it, which the kind may do without it being a detail.
pub data Description { details: List<Phrase>, kind: Kind, room: Phrase? = none }

pub fn full(thing: Thing) -> Description {
  claim result.kind == thing.kind and result.room == thing.room
  claim result.details == details_of(thing)

  var details = thing.features + [thing.room]
  details.retain(detail => not thing.kind_says(detail))
  Description { details, kind: thing.kind, room: thing.room }
}

pub spec fn details_of(thing: Thing) -> [Phrase] {
  (thing.features + [thing.room]).filter(detail => not thing.goes_without_saying(detail))
}

// A listener hears words, and not whether each was filed as a kind, a room or a feature. So "the
// lamp" fits a desk lamp. But the noun has to match, so "the garage door" doesn't fit a garage door
// opener. And they know the rooms, so "the bedroom lamp" doesn't fit one in the guest bedroom.
pub fn Description.fits(self, thing: Thing) -> Bool {
  claim result
    == (@kind.parts.last() == thing.kind.parts.last()
      and (every phrase in @details + [@kind] { thing.is_described_by(phrase) })
      and not (@room is some(room) and thing.is_ruled_out_by(room, @details + [@kind])))

  thing.is_a(@kind)
    and @details.all(detail => thing.matches(detail))
    and not (@room is some(room)
      and thing.is_only_in_longer_room(room)
      and not @has_parts(thing.room))
}

pub fn Description.has_parts(self, wanted: Phrase) -> Bool {
  claim result == have_parts(@details + [@kind], wanted)

  wanted.parts.all(part => @kind.has(part) or @details.any(detail => detail.has(part)))
}

// Returns whether either thing's full description fits the other, or is the other's word for word.
pub fn are_confusable(a: Thing, b: Thing) -> Bool {
  claim result == not can_be_told_apart(a, b)

  proof full_loses_nothing(a, b)
  proof full_loses_nothing(b, a)  // The same goes the other way round.
  full(a).fits(b)
    or full(b).fits(a)
    or (may_sound_alike(a, b) and full(a).sound() == full(b).sound())
}

pub spec fn can_be_told_apart(a: Thing, b: Thing) -> Bool {
  a.stands_out_from(b)
    and b.stands_out_from(a)
    and not (are_soundalikes(a, b) and as_heard(spoken_in_full(a)) == as_heard(spoken_in_full(b)))
}

pub spec fn spoken_in_full(thing: Thing) -> [u8] { joined(details_of(thing) + [thing.kind]) }

// Putting a hyphen for a space never lets a second thing in beside the first.
pub proof fn hyphens_tell_nothing_apart(a: Thing, b: Thing) {
  require a.kind.parts == b.kind.parts and a.room.parts == b.room.parts
  require every own in a.features {
    any feature in b.features { feature.parts == own.parts }
  }

  claim not can_be_told_apart(a, b)

  prove every phrase in a.features + [a.room, a.kind] {
    any own in b.features + [b.room, b.kind] { own.parts == phrase.parts }
  }

  prove every phrase in a.features + [a.room, a.kind] { b.is_described_by(phrase) }
}

// Leaving out what the kind says doesn't change which things a full description fits.
pub proof fn full_loses_nothing(thing: Thing, other: Thing) {
  claim full(thing).fits(other) == not thing.stands_out_from(other)

  (said, all) = (full(thing).details + [thing.kind], thing.features + [thing.room, thing.kind])
  prove every phrase in said { all.has(phrase) }
  prove every phrase in all { said.has(phrase) or thing.kind_says(phrase) }
  prove have_parts(said, other.room) == have_parts(all, other.room)
  prove every phrase in all {
    if thing.kind_says(phrase) and other.is_described_by(thing.kind) {
      other.is_described_by(phrase)
    }
  }
}

// Returns whether the description fits the thing with that id, and none of the others.
pub fn Description.singles_out(self, id: Id, among: [Frozen<Thing>]) -> Bool {
  claim if every thing in among { @fits(thing) == (thing.id == id) } {
    result == among.any(thing => @fits(thing))
  }

  claim if result { among.any(thing => @fits(thing)) }
  claim if result {
    every thing in among {
      if @fits(thing) { thing.id == id }
    }
  }

  among.any(thing => thing.id == id) and among.all(thing => @fits(thing) == (thing.id == id))
}

// Returns the words, without "the". A comma keeps two numbers from running together, since "number
// 2 100 watt" could be read out as 2,100, and "number twenty two slice" would be heard as 22.
pub fn Description.text(self) -> Text {
  claim result == @spoken()

  // The listener hears the numerals of the phrases, in order, with none split or run together.
  claim numerals_in(result)
      == (@details + [@kind]).flat_map(phrase => numerals_in_each(phrase.words)) by {
    joining_keeps_numerals(@details + [@kind])
  }

  var text = ""
  phrases = @details + [@kind]
  for at, phrase in phrases {
    invariant text == joined(phrases[..at])

    if text.bytes.last() is some(last) {
      before = phrases[at - 1].parts
      ends_with_number = last.is_digit() or is_number_name(before[before.size - 1].text)
      starts_with_number = phrase.words[0][0].is_digit() or is_number_name(phrase.parts[0].text)
      text.add(if ends_with_number and starts_with_number { ", " } else { " " })
    }

    text.add(phrase.words.join(" "))
  }

  text
}

// Returns the text as it's heard, for comparing with another description's.
pub fn Description.sound(self) -> Text {
  claim result == as_heard(@spoken())

  words.sound_of(@text())
}

// A hyphen sounds like a space.
pub spec fn as_heard(text: [u8]) -> [u8] { text.replace("-", " ") }

// Every word of the details and then of the kind, with a space between each two, or a comma and a
// space where one phrase ends with a digit or a number's name, and the next begins with one.
pub spec fn Description.spoken(self) -> [u8] { joined(@details + [@kind]) }

// Whether the two have the same parts, with the same pauses, wherever their hyphens are.
pub spec fn Description.sounds_like(self, other: Description) -> Bool {
  as_heard(@spoken()) == as_heard(other.spoken())
    and @kind.parts.last() == other.kind.parts.last()
    and (every phrase in @details + [@kind] { have_parts(other.details + [other.kind], phrase) })
    and every phrase in other.details + [other.kind] { have_parts(@details + [@kind], phrase) }
}

// Whether it's made of the thing's own phrases, and has the parts of any room that it names.
pub spec fn Description.is_of(self, thing: Thing) -> Bool {
  @kind == thing.kind
    and (every detail in @details { detail == thing.room or thing.features.has(detail) })
    and if @room is some(room) { have_parts(@details + [@kind], room) }
}

pub spec fn joined(phrases: [Phrase]) -> [u8] {
  last = phrases.last() else return []
  (left, right) = (joined(phrases[..phrases.size - 1]), last.words.join(" "))
  if phrases.size == 1 or left.is_empty() { return right }
  before = phrases[phrases.size - 2].parts
  numbers_meet = (ends_with_digit(left) or is_number_name(before[before.size - 1].text))
    and (starts_with_digit(right) or is_number_name(last.parts[0].text))
  left + (if numbers_meet { ", " } else { " " }) + right
}

pub proof fn numerals_are_own(description: Description, thing: Thing) {
  require description.kind == thing.kind
  require every detail in description.details { detail == thing.room or thing.features.has(detail) }
  claim every numeral in numerals_in(description.spoken()) { thing.has_numeral(numeral) }

  said = description.details + [description.kind]
  joining_keeps_numerals(said)
  prove every phrase in said { (thing.features + [thing.room, thing.kind]).has(phrase) }
}

proof fn joining_keeps_numerals(phrases: [Phrase]) {
  decreases phrases.size
  claim numerals_in(joined(phrases)) == phrases.flat_map(phrase => numerals_in_each(phrase.words))

  if phrases.last() is some(last) {
    before = phrases[..phrases.size - 1]
    (left, right) = (joined(before), last.words.join(" "))
    joining_keeps_numerals(before)
    numerals.kept_by_join(last.words)
    numerals.apart(left, ' ', right)
    numerals.apart(left, ',', " " + right)
  }
}
