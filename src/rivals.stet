// A rival is another thing that some description of the subject might be taken to mean, because it
// fits that thing too, or because the two are soundalikes.
import ./descriptions { Description, as_heard }
import ./shortening { Selection, is_selection, names_room, shorten }
import ./soundalikes { are_soundalikes, is_soundalike_name, may_sound_alike }
import ./things { Thing }

// `overlap` says whether each of the subject's candidates fits the thing, or is none if it's of
// another kind.
pub data Rival { thing: Frozen<Thing>, overlap: List<Bool>?, is_soundalike: Bool }

// Whether a description of the subject fits the other thing, or has been shortened to what the
// other could be called.
pub spec fn could_mean(description: Description, subject: Thing, other: Thing) -> Bool {
  description.fits(other)
    or (description.details.size < descriptions.details_of(subject).size
      and is_soundalike_name(as_heard(description.spoken()), subject, other))
}

// Whether the rival's fields are right for that subject, with that full description and candidates.
pub spec fn Rival.is_of(self, subject: Thing, full: Description, candidates: [Selection]) -> Bool {
  @thing.id != subject.id
    and is_overlap(@overlap, full, candidates, @thing)
    and @is_soundalike == are_soundalikes(subject, @thing)
}

// Returns the subject's rivals among those things.
pub fn find(
  subject: Thing,
  full: Description,
  candidates: [Selection],
  things: [Frozen<Thing>],
) -> List<Rival> {
  proved require every chosen in candidates { is_selection(chosen, full.details.size) }
  claim every rival in result {
    things.has(rival.thing) and rival.is_of(subject, full, candidates)
  }

  claim every thing in things {
    thing.id == subject.id
      or is_unrelated(thing, subject, full, candidates)
      or result.any(rival => rival.thing == thing)
  }

  var found = List<Rival>()
  for thing in things {
    if thing.id == subject.id { continue }
    overlap = overlap_with(thing, full, candidates)
    is_soundalike = may_sound_alike(subject, thing)
    if overlap is not none or is_soundalike { found.push(Rival { thing, overlap, is_soundalike }) }
  }

  found
}

// Whether none of the candidates could mean the thing.
pub spec fn is_unrelated(
  thing: Thing,
  subject: Thing,
  full: Description,
  candidates: [Selection],
) -> Bool {
  every chosen in candidates { not could_mean(shorten(full, chosen), subject, thing) }
}

spec fn is_overlap(
  found: List<Bool>?,
  full: Description,
  candidates: [Selection],
  thing: Thing,
) -> Bool {
  (if found is some(flags) { flags.size == candidates.size }) and every i, chosen in candidates {
    is_selection(chosen, full.details.size)
      and (found is some(flags) and flags[i]) == shorten(full, chosen).fits(thing)
  }
}

// Returns whether each of the candidates fits the thing, or none if it's of another kind.
fn overlap_with(thing: Thing, full: Description, candidates: [Selection]) -> List<Bool>? {
  proved require every chosen in candidates { is_selection(chosen, full.details.size) }
  claim is_overlap(result, full, candidates, thing)

  if not thing.is_a(full.kind) { return none }
  is_shared = full.details.map(detail => thing.matches(detail))
  is_elsewhere = full.room is some(room) and thing.is_only_in_longer_room(room)
  candidates.map(chosen => {
    chosen.all(at => is_shared[at])
      and not (is_elsewhere
        and names_room(full, chosen)
        and not shorten(full, chosen).has_parts(thing.room))
  })
}
