// Finds the shortest description of an event's subject. Comparing words is the slow part, so it's
// done once for each event, and each listener's search uses only the positions of the details.
import ./descriptions { Description }
import ./things { Thing }
import ./topics { Topics }

// Some of the subject's details, given by their positions in its full description.
type Selection = List<Size>

// A subject beside all the things in the household. `overlaps` has an entry for each thing, which
// is the subject's details that fit it too, or none if it's the subject or of another kind.
pub type Lineup {
  pub readonly subject: Thing,
  pub readonly things: List<Frozen<Thing>>,
  full: Description,
  overlaps: List<Selection?>,
}
  claim @full.kind == @subject.kind and @full.details == @subject.features + [@subject.room]
  claim @overlaps.size == @things.size
  claim every at, thing in @things {
    if thing.id == @subject.id {
      @overlaps[at] is none
    } else {
      is_overlap(@overlaps[at], @full, thing)
    }
  }

spec fn is_overlap(found: Selection?, full: Description, thing: Thing) -> Bool {
  match found {
    some(shared) => thing.is_a(full.kind)
      and every at, detail in full.details { shared.has(at) == thing.matches(detail) }
    none => not thing.is_a(full.kind)
  }
}

// Whether the positions rise, and are all below `count`.
spec fn is_selection(positions: [Size], count: Int) -> Bool {
  claim if result {
    every at in positions { at < count }
  }

  last = positions.last() else return true
  last < count and is_selection(positions[..positions.size - 1], last)
}

pub fn Lineup.new(subject: Thing, take things: List<Frozen<Thing>>) -> Lineup {
  claim result.subject == subject and result.things == old things

  full = descriptions.full(subject)
  overlaps = things.map(thing => if thing.id == subject.id { none } else { overlap(full, thing) })
  Lineup { subject, things, full, overlaps }
}

fn overlap(full: Description, thing: Thing) -> Selection? {
  claim is_overlap(result, full, thing)

  if not thing.is_a(full.kind) { return none }
  var shared = List<Size>()
  for at, detail in full.details {
    if thing.matches(detail) { shared.push(at) }
  }

  shared
}

// Returns the description with the fewest words that fits no other thing under these topics, or
// none if even the full one does. A tie goes to one with the room, which helps someone who can't
// see a color, and then to the earlier features.
pub fn Lineup.shortest(self, topics: Topics) -> Description? {
  // It fits the subject, and no other thing that's followed.
  claim if result is some(found) { found.fits(@subject) and not @is_ambiguous(found, topics) }

  // It's made of the subject's own phrases, each one whole, so no number in them is changed.
  claim if result is some(found) {
    found.kind == @subject.kind
      and every detail in found.details { detail == @subject.room or @subject.features.has(detail) }
  }

  // There's always one, unless the full description is ambiguous.
  claim (result is none) == @is_ambiguous(@full, topics)

  // No choice of the subject's details would do in fewer words.
  claim every other: Selection {
    if is_selection(other, @full.details.size) and not @is_ambiguous(@describe(other), topics) {
      result is some(found) and detail_words(found) <= detail_words(@describe(other))
    }
  }

  rivals = @followed_overlaps(topics)
  room = Size(@full.details.size - 1)
  candidates = selections(@full.details.size)
  prove every chosen in candidates {
    is_clear(chosen, rivals) == not @is_ambiguous(@describe(chosen), topics)
  } by {
    @clear_means_unambiguous(chosen, topics)
  }

  prove if not @is_ambiguous(@full, topics) {
    candidates.any(chosen => is_clear(chosen, rivals))
  } by {
    prove every shared in rivals {
      any at in 0..@full.details.size { not shared.has(at) }
    }
  }

  clear = candidates.filter(chosen => is_clear(chosen, rivals))
  best = try clear.min_by(chosen => (@word_count(chosen), not chosen.has(room)))
  @describe(best)
}

fn is_clear(chosen: Selection, rivals: [Selection]) -> Bool {
  not rivals.any(shared => chosen.all(at => shared.has(at)))
}

fn Lineup.describe(self, chosen: Selection) -> Description {
  proved require every at in chosen { at < @full.details.size }
  claim never panics
  claim result.kind == @full.kind and result.details.size == chosen.size
  claim every i, at in chosen { result.details[i] == @full.details[at] }

  Description { details: chosen.map(at => @full.details[at]), kind: @full.kind }
}

spec fn detail_words(description: Description) -> Int {
  description.details.sum(detail => detail.size)
}

// Comparing positions gives the same answer as comparing words.
proof fn Lineup.clear_means_unambiguous(self, chosen: Selection, topics: Topics) {
  require every at in chosen { at < @full.details.size }
  claim is_clear(chosen, @followed_overlaps(topics)) == not @is_ambiguous(@describe(chosen), topics)

  prove every at, thing in @things {
    if thing.id != @subject.id {
      @describe(chosen).fits(thing)
        == (@overlaps[at] is some(shared) and chosen.all(i => shared.has(i)))
    }
  }
}

pub spec fn Lineup.is_ambiguous(self, description: Description, topics: Topics) -> Bool {
  any other in @things {
    other.id != @subject.id and topics.covers(other) and description.fits(other)
  }
}

// Each overlap is listed once, so there are few of them however many things there are.
fn Lineup.followed_overlaps(self, topics: Topics) -> List<Selection> {
  claim every at, thing in @things {
    if @overlaps[at] is some(shared) and topics.covers(thing) { result.has(shared) }
  }

  claim every shared in result {
    any at, thing in @things { @overlaps[at] == shared and topics.covers(thing) }
  }

  var found = List<Selection>()
  for at, thing in @things {
    if @overlaps[at] is some(shared) and topics.covers(thing) { found.push_unique(shared) }
  }

  found
}

fn Lineup.word_count(self, chosen: Selection) -> Int {
  proved require every at in chosen { at < @full.details.size }
  claim never panics
  claim result == detail_words(@describe(chosen))

  chosen.sum(at => @full.details[at].size)
}

// Returns every way of leaving out some of that many details.
fn selections(count: Size) -> List<Selection> {
  claim every chosen in result {
    every at in chosen { at < count }
  }

  claim any chosen in result {
    every at in 0..count { chosen.has(at) }
  }

  claim every positions: Selection {
    if is_selection(positions, count) { result.has(positions) }
  }

  var found: List<Selection> = [[]]
  for at in 0..count { found += found.map(chosen => chosen + [at]) }

  found
}
