// The ways to shorten a full description.
import ./descriptions { Description }
import ./things { Thing }

// Some of the subject's details, given by their positions in its full description.
pub type Selection = List<Size>

// Whether the positions rise, and are all below `count`.
pub spec fn is_selection(positions: [Size], count: Int) -> Bool {
  claim if result {
    every at in positions { at < count }
  }

  claim if result and count >= 0 { positions.size <= count }
  claim if result and positions.size == count {
    every i, at in positions { at == i }
  }

  last = positions.last() else return true
  last < count and is_selection(positions[..positions.size - 1], last)
}

// Returns every way of leaving out some of that many details.
pub fn selections(count: Size) -> List<Selection> {
  claim are_all_selections(result, count)

  var found: List<Selection> = [[]]
  for at in 0..count { found += found.map(chosen => chosen + [at]) }

  found
}

pub spec fn are_all_selections(found: [Selection], count: Int) -> Bool {
  (every chosen in found { is_selection(chosen, count) })
    and (any chosen in found {
      chosen.size == count and every i, at in chosen { at == i }
    })
    and every positions: Selection {
      if is_selection(positions, count) { found.has(positions) }
    }
}

pub fn shorten(full: Description, chosen: Selection) -> Description {
  proved require every at in chosen { at < full.details.size }
  claim never panics
  claim result.kind == full.kind and result.details.size == chosen.size
  claim every i, at in chosen { result.details[i] == full.details[at] }
  claim if chosen.size == full.details.size and (every i, at in chosen { at == i }) {
    result == full
  }

  Description {
    details: chosen.map(at => full.details[at]),
    kind: full.kind,
    room: if names_room(full, chosen) { full.room } else { none },
  }
}

// The room is the last detail, unless the kind says it, and then every description names it.
pub fn names_room(full: Description, chosen: Selection) -> Bool {
  chosen.any(at => at == full.details.size - 1) or full.details.last() != full.room
}

// The room is named just when it's chosen, or when the kind says it.
pub proof fn when_room_is_named(thing: Thing, chosen: Selection) {
  require is_selection(chosen, descriptions.details_of(thing).size)
  claim shorten(descriptions.full(thing), chosen).room
    == if thing.goes_without_saying(thing.room)
        or chosen.has(descriptions.details_of(thing).size - 1) {
          some(thing.room)
        } else {
          none
        }
}
