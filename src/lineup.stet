// Finds the shortest description of an event's subject. Comparing words is the slow part, so it's
// done once for each event, and each listener's search uses only the positions of the details.
import ./descriptions { Description }
import ./things { Thing }
import ./topics { Topics }

// Some of the subject's details, given by their positions in its full description.
type Selection = List<Size>

// A subject beside all the things in the household. `overlaps` has an entry for each thing, which
// is the subject's details that fit it too, or none if it's the subject or of another kind.
pub type Lineup {
  pub readonly subject: Thing,
  pub readonly things: List<Frozen<Thing>>,
  full: Description,
  overlaps: List<Selection?>,
}

pub fn Lineup.new(subject: Thing, take things: List<Frozen<Thing>>) -> Lineup {
  full = descriptions.full(subject)
  overlaps = things.map(thing => if thing.id == subject.id { none } else { overlap(full, thing) })
  Lineup { subject, things, full, overlaps }
}

fn overlap(full: Description, thing: Thing) -> Selection? {
  if not thing.is_a(full.kind) { return none }
  var shared = List<Size>()
  for at, detail in full.details {
    if thing.has_words(detail) { shared.push(at) }
  }

  shared
}

// Returns the description with the fewest words that fits no other thing under these topics, or
// none if even the full one does. A tie goes to one with the room, which helps someone who can't
// see a color, and then to the earlier features.
pub fn Lineup.shortest(self, topics: Topics) -> Description? {
  rivals = @followed_overlaps(topics)
  room = @full.details.size - 1
  clear = selections(@full.details.size)
    .filter(chosen => not rivals.any(shared => chosen.all(at => shared.has(at))))
  best = try clear.min_by(chosen => (@word_count(chosen), not chosen.has(room)))
  Description { details: best.map(at => @full.details[at]), kind: @full.kind }
}

// Each overlap is listed once, so there are few of them however many things there are.
fn Lineup.followed_overlaps(self, topics: Topics) -> List<Selection> {
  var found = List<Selection>()
  for at, thing in @things {
    if @overlaps[at] is some(shared) and topics.covers(thing) { found.push_unique(shared) }
  }

  found
}

fn Lineup.word_count(self, chosen: Selection) -> Int { chosen.sum(at => @full.details[at].size) }

// Returns every way of leaving out some of that many details.
fn selections(count: Size) -> List<Selection> {
  var found: List<Selection> = [[]]
  for at in 0..count { found += found.map(chosen => chosen + [at]) }

  found
}
