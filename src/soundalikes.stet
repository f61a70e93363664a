// Finds whether another thing could be called the same as the subject, though the subject's
// description doesn't fit it. "The bedroom 2 bar heater" may be in bedroom 2, or have 2 bars.
//
// The plain way is to word all 128 descriptions of every other thing, which takes minutes in a
// house of numbered switches. So three tests come first, and each is proved to miss nothing:
// 1. `may_sound_alike`. The same words would fit both things if it weren't for the rule about other
//    numbers. So each must have a phrase that the other only misses by its numbers.
// 2. `could_be_spelled`. A spelling is a text without its gaps, which are spaces, hyphens and
//    commas, as in "bedroom2barheater". Two texts that sound the same have the same spelling, so it
//    must be possible to build the subject's from the spellings of the other thing's phrases.
// 3. `spelling_of`. Only the other thing's descriptions that have that spelling are worded.
import ./descriptions { Description, as_heard, joined }
import ./shortening { Selection, is_selection, selections, shorten }
import ./things { Thing, have_parts, noun }
import ./words { Phrase, only_has_with_other_numbers, without_gaps }

pub spec fn are_soundalikes(a: Thing, b: Thing) -> Bool {
  misses_a_phrase_by_numbers(a, b) and misses_a_phrase_by_numbers(b, a)
}

// Whether the thing has the other's noun, and every part of one of its phrases, and yet that phrase
// isn't true of it.
pub spec fn misses_a_phrase_by_numbers(thing: Thing, other: Thing) -> Bool {
  thing.kind.parts.last() == other.kind.parts.last()
    and any phrase in other.features + [other.room, other.kind] {
      have_parts(thing.features + [thing.room, thing.kind], phrase)
        and not thing.is_described_by(phrase)
    }
}

// Whether it's the sound of a description of the other thing that doesn't fit the subject, and the
// two are soundalikes.
pub spec fn is_soundalike_name(sound: [u8], subject: Thing, other: Thing) -> Bool {
  full = descriptions.full(other)
  are_soundalikes(subject, other) and any chosen: Selection {
    is_selection(chosen, full.details.size)
      and as_heard(shorten(full, chosen).spoken()) == sound
      and not shorten(full, chosen).fits(subject)
  }
}

// Returns whether the same words might fit just one thing or just the other, depending on where the
// phrases end.
pub fn may_sound_alike(a: Thing, b: Thing) -> Bool {
  claim result == are_soundalikes(a, b)

  noun(a.kind) == noun(b.kind)
    and b.has_phrase_where(phrase => has_parts_but_not_numbers(a, phrase))
    and a.has_phrase_where(phrase => has_parts_but_not_numbers(b, phrase))
}

fn has_parts_but_not_numbers(thing: Thing, phrase: Phrase) -> Bool {
  claim result
    == (have_parts(thing.features + [thing.room, thing.kind], phrase)
      and not thing.is_described_by(phrase))

  only_has_with_other_numbers(thing, phrase) and phrase.parts.all(part => thing.has_part(part))
}

// Returns whether the other thing could be called by the subject's description, which has that
// spelling, in a way that doesn't fit the subject.
pub fn is_taken(description: Description, spelling: [u8], subject: Thing, other: Thing) -> Bool {
  proved require spelling == without_gaps(as_heard(description.spoken()))
  claim never panics
  claim if are_soundalikes(subject, other) {
    result == is_soundalike_name(as_heard(description.spoken()), subject, other)
  }

  // Nearly every thing is ruled out here, without listing its descriptions.
  if not could_be_spelled(other, spelling) {
    prove every chosen: Selection {
      if is_selection(chosen, descriptions.details_of(other).size) {
        as_heard(shorten(descriptions.full(other), chosen).spoken())
          != as_heard(description.spoken())
      }
    } by {
      names_are_spelled(other, chosen)
    }

    return false
  }

  full = descriptions.full(other)
  names = selections(full.details.size)
  for at, chosen in names {
    invariant every done in names[..at] {
      as_heard(shorten(full, done).spoken()) != as_heard(description.spoken())
        or shorten(full, done).fits(subject)
    }

    if spelling_of(full, chosen) != spelling { continue }
    name = shorten(full, chosen)
    if name.sound() == description.sound() and not name.fits(subject) { return true }
  }

  false
}

// Returns the spelling of a shortened description, without wording it.
pub fn spelling_of(full: Description, chosen: Selection) -> List<u8> {
  proved require is_selection(chosen, full.details.size)
  claim never panics
  claim result == without_gaps(as_heard(shorten(full, chosen).spoken()))

  spec description = shorten(full, chosen)
  proof sound_keeps_spelling(description)
  proof flat_map_same(
    chosen,
    at => full.details[at].spelling,
    description.details,
    detail => detail.spelling,
  )
  chosen.flat_map(at => full.details[at].spelling) + full.kind.spelling
}

// Takes the thing's phrases off the end of the spelling, in every way that they might be said.
fn could_be_spelled(thing: Thing, spelling: [u8]) -> Bool {
  claim never panics
  claim if has_spelling(thing, spelling) { result }

  details = spelling.strip_suffix(thing.kind.spelling) else return false
  var rests: List<[u8]> = [details]
  if details.strip_suffix(thing.room.spelling) is some(rest) { rests.push(rest) }
  for at, feature in reverse thing.features {
    invariant if has_spelling(thing, spelling) {
      any rest in rests { spell(thing.features[..at], rest) }
    }

    rests += rests.filter_map(rest => rest.strip_suffix(feature.spelling))
  }

  rests.any(rest => rest.is_empty())
}

spec fn has_spelling(thing: Thing, spelling: [u8]) -> Bool {
  spelling.strip_suffix(thing.kind.spelling) is some(details)
    and spell(thing.features + [thing.room], details)
}

// Whether some of the phrases, in their order, make up the spelling.
spec fn spell(phrases: [Phrase], spelling: [u8]) -> Bool {
  last = phrases.last() else return spelling.is_empty()
  before = phrases[..phrases.size - 1]
  spell(before, spelling)
    or (spelling.strip_suffix(last.spelling) is some(rest) and spell(before, rest))
}

// The first test misses nothing, since only the rule about other numbers can keep a description
// from fitting a thing that's called the same. The rule about rooms can't, given its exceptions.
pub proof fn same_parts_fit(own: Description, subject: Thing, theirs: Description, other: Thing) {
  require own.is_of(subject) and theirs.is_of(other)
  claim if own.sounds_like(theirs) {
    own.fits(other) or misses_a_phrase_by_numbers(other, subject)
  }

  if own.sounds_like(theirs) {
    said = own.details + [own.kind]
    prove every phrase in said {
      have_parts(other.features + [other.room, other.kind], phrase)
    }

    if own.room is some(room) {
      prove have_parts(theirs.details + [theirs.kind], room)
      prove have_parts(said, other.room) or have_parts(other.features + [other.kind], room)
    }
  }
}

// The second test misses nothing.
proof fn names_are_spelled(thing: Thing, chosen: Selection) {
  require is_selection(chosen, descriptions.details_of(thing).size)
  claim has_spelling(
    thing,
    without_gaps(as_heard(shorten(descriptions.full(thing), chosen).spoken())),
  )

  name = shorten(descriptions.full(thing), chosen)
  sound_keeps_spelling(name)
  chosen_details_spell(thing, thing.features + [thing.room], chosen, name.details)
}

proof fn chosen_details_spell(thing: Thing, phrases: [Phrase], chosen: [Size], said: [Phrase]) {
  spec details = phrases.filter(detail => not thing.goes_without_saying(detail))

  require is_selection(chosen, details.size) and said.size == chosen.size
  require every i, at in chosen { said[i] == details[at] }
  decreases phrases.size

  claim spell(phrases, said.flat_map(detail => detail.spelling))

  if phrases.last() is some(last) {
    before = phrases[..phrases.size - 1]
    if not thing.goes_without_saying(last) and chosen.last() == details.size - 1 {
      chosen_details_spell(thing, before, chosen[..chosen.size - 1], said[..said.size - 1])
    } else {
      chosen_details_spell(thing, before, chosen, said)
    }
  }
}

// Nor does the third, since two descriptions that sound the same have the same spelling.
proof fn sound_keeps_spelling(description: Description) {
  claim without_gaps(as_heard(description.spoken()))
    == description.details.flat_map(detail => detail.spelling) + description.kind.spelling

  hearing_keeps_spelling(description.spoken())
  joining_keeps_spelling(description.details + [description.kind])
}

proof fn hearing_keeps_spelling(text: [u8]) {
  decreases text.size
  claim without_gaps(as_heard(text)) == without_gaps(text)

  if text.find_bytes("-") is some(at) { hearing_keeps_spelling(text[at + 1..]) }
}

proof fn joining_keeps_spelling(phrases: [Phrase]) {
  decreases phrases.size
  claim without_gaps(joined(phrases)) == phrases.flat_map(phrase => phrase.spelling)

  if not phrases.is_empty() { joining_keeps_spelling(phrases[..phrases.size - 1]) }
}
