// The ways to shorten a full description, and which of them could mean some other thing.
import ./descriptions { Description, as_heard }
import ./things { Thing }
import ./words { Phrase, without_gaps }

// Some of the subject's details, given by their positions in its full description.
pub type Selection = List<Size>

// Whether the positions rise, and are all below `count`.
pub spec fn is_selection(positions: [Size], count: Int) -> Bool {
  claim if result {
    every at in positions { at < count }
  }

  claim if result and count >= 0 { positions.size <= count }
  claim if result and positions.size == count {
    every i, at in positions { at == i }
  }

  last = positions.last() else return true
  last < count and is_selection(positions[..positions.size - 1], last)
}

// Returns every way of leaving out some of that many details.
pub fn selections(count: Size) -> List<Selection> {
  claim are_all_selections(result, count)

  var found: List<Selection> = [[]]
  for at in 0..count { found += found.map(chosen => chosen + [at]) }

  found
}

pub spec fn are_all_selections(found: [Selection], count: Int) -> Bool {
  (every chosen in found { is_selection(chosen, count) })
    and (any chosen in found {
      chosen.size == count and every i, at in chosen { at == i }
    })
    and every positions: Selection {
      if is_selection(positions, count) { found.has(positions) }
    }
}

pub fn shorten(full: Description, chosen: Selection) -> Description {
  proved require every at in chosen { at < full.details.size }
  claim never panics
  claim result.kind == full.kind and result.details.size == chosen.size
  claim every i, at in chosen { result.details[i] == full.details[at] }
  claim if chosen.size == full.details.size and (every i, at in chosen { at == i }) {
    result == full
  }

  Description {
    details: chosen.map(at => full.details[at]),
    kind: full.kind,
    room: if names_room(full, chosen) { full.room } else { none },
  }
}

// The room is the last detail, unless the kind says it, and then every description names it.
pub fn names_room(full: Description, chosen: Selection) -> Bool {
  chosen.any(at => at == full.details.size - 1) or full.details.last() != full.room
}

// The room is named just when it's chosen, or when the kind says it.
pub proof fn when_room_is_named(thing: Thing, chosen: Selection) {
  require is_selection(chosen, descriptions.details_of(thing).size)
  claim shorten(descriptions.full(thing), chosen).room
    == if thing.goes_without_saying(thing.room)
        or chosen.has(descriptions.details_of(thing).size - 1) {
          some(thing.room)
        } else {
          none
        }
}

// Whether a description of the subject fits the other thing, or has been shortened to what the
// other could be called.
pub spec fn could_mean(description: Description, subject: Thing, other: Thing) -> Bool {
  description.fits(other)
    or (description.details.size < descriptions.details_of(subject).size
      and is_rival_name(as_heard(description.spoken()), subject, other))
}

// Whether the text is the sound of a description of the other thing that doesn't fit the subject,
// and the two may sound alike.
pub spec fn is_rival_name(text: [u8], subject: Thing, other: Thing) -> Bool {
  full = descriptions.full(other)
  subject.narrowly_misses(other) and other.narrowly_misses(subject) and any chosen: Selection {
    is_selection(chosen, full.details.size)
      and as_heard(shorten(full, chosen).spoken()) == text
      and not shorten(full, chosen).fits(subject)
  }
}

pub spec fn is_overlap(
  found: List<Bool>?,
  full: Description,
  candidates: [Selection],
  thing: Thing,
) -> Bool {
  (if found is some(flags) { flags.size == candidates.size }) and every i, chosen in candidates {
    is_selection(chosen, full.details.size)
      and (found is some(flags) and flags[i]) == shorten(full, chosen).fits(thing)
  }
}

// Returns whether each of the candidates fits the thing, or none if it's of another kind.
pub fn overlap(full: Description, candidates: [Selection], thing: Thing) -> List<Bool>? {
  proved require every chosen in candidates { is_selection(chosen, full.details.size) }
  claim is_overlap(result, full, candidates, thing)

  if not thing.is_a(full.kind) { return none }
  is_shared = full.details.map(detail => thing.matches(detail))
  is_elsewhere = full.room is some(room) and thing.is_only_in_longer_room(room)
  candidates.map(chosen => {
    chosen.all(at => is_shared[at])
      and not (is_elsewhere
        and names_room(full, chosen)
        and not shorten(full, chosen).has_words(thing.room))
  })
}

// Returns a description's text without its gaps. Two that sound the same have the same spelling.
pub fn spelling_of(full: Description, chosen: Selection) -> List<u8> {
  proved require is_selection(chosen, full.details.size)
  claim never panics
  claim result == without_gaps(as_heard(shorten(full, chosen).spoken()))

  spec description = shorten(full, chosen)
  proof descriptions.sound_keeps_spelling(description)
  proof flat_map_same(
    chosen,
    at => full.details[at].spelling,
    description.details,
    detail => detail.spelling,
  )
  chosen.flat_map(at => full.details[at].spelling) + full.kind.spelling
}

// Returns whether the other thing could be called by the subject's description, which has that
// spelling, in a way that doesn't fit the subject.
pub fn is_taken(description: Description, spelling: [u8], subject: Thing, other: Thing) -> Bool {
  proved require spelling == without_gaps(as_heard(description.spoken()))
  claim never panics
  claim if subject.narrowly_misses(other) and other.narrowly_misses(subject) {
    result == is_rival_name(as_heard(description.spoken()), subject, other)
  }

  // Nearly every thing is ruled out here, without listing its descriptions.
  if not could_be_spelled(other, spelling) {
    prove every chosen: Selection {
      if is_selection(chosen, descriptions.details_of(other).size) {
        as_heard(shorten(descriptions.full(other), chosen).spoken())
          != as_heard(description.spoken())
      }
    } by {
      names_are_spelled(other, chosen)
    }

    return false
  }

  full = descriptions.full(other)
  names = selections(full.details.size)
  for at, chosen in names {
    invariant every done in names[..at] {
      as_heard(shorten(full, done).spoken()) != as_heard(description.spoken())
        or shorten(full, done).fits(subject)
    }

    if spelling_of(full, chosen) != spelling { continue }
    name = shorten(full, chosen)
    if name.sound() == description.sound() and not name.fits(subject) { return true }
  }

  false
}

fn could_be_spelled(thing: Thing, spelling: [u8]) -> Bool {
  claim never panics
  claim if has_spelling(thing, spelling) { result }

  details = spelling.strip_suffix(thing.kind.spelling) else return false
  var rests: List<[u8]> = [details]
  if details.strip_suffix(thing.room.spelling) is some(rest) { rests.push(rest) }
  for at, feature in reverse thing.features {
    invariant if has_spelling(thing, spelling) {
      any rest in rests { spell(thing.features[..at], rest) }
    }

    rests += rests.filter_map(rest => rest.strip_suffix(feature.spelling))
  }

  rests.any(rest => rest.is_empty())
}

spec fn has_spelling(thing: Thing, spelling: [u8]) -> Bool {
  spelling.strip_suffix(thing.kind.spelling) is some(details)
    and spell(thing.features + [thing.room], details)
}

// Whether some of the phrases, in their order, make up the spelling.
spec fn spell(phrases: [Phrase], spelling: [u8]) -> Bool {
  last = phrases.last() else return spelling.is_empty()
  before = phrases[..phrases.size - 1]
  spell(before, spelling)
    or (spelling.strip_suffix(last.spelling) is some(rest) and spell(before, rest))
}

proof fn names_are_spelled(thing: Thing, chosen: Selection) {
  require is_selection(chosen, descriptions.details_of(thing).size)
  claim has_spelling(
    thing,
    without_gaps(as_heard(shorten(descriptions.full(thing), chosen).spoken())),
  )

  name = shorten(descriptions.full(thing), chosen)
  descriptions.sound_keeps_spelling(name)
  chosen_details_spell(thing, thing.features + [thing.room], chosen, name.details)
}

proof fn chosen_details_spell(thing: Thing, phrases: [Phrase], chosen: [Size], said: [Phrase]) {
  spec details = phrases.filter(detail => not thing.goes_without_saying(detail))

  require is_selection(chosen, details.size) and said.size == chosen.size
  require every i, at in chosen { said[i] == details[at] }
  decreases phrases.size

  claim spell(phrases, said.flat_map(detail => detail.spelling))

  if phrases.last() is some(last) {
    before = phrases[..phrases.size - 1]
    if not thing.goes_without_saying(last) and chosen.last() == details.size - 1 {
      chosen_details_spell(thing, before, chosen[..chosen.size - 1], said[..said.size - 1])
    } else {
      chosen_details_spell(thing, before, chosen, said)
    }
  }
}
