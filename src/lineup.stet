// Finds the shortest description of an event's subject. Comparing words is the slow part, so it's
// done once for each event, and each listener's search mostly uses the positions of the details.
import ./descriptions { Description }
import ./rivals { Rival, could_mean, is_unrelated }
import ./shortening { Selection, are_all_selections, is_selection, names_room, selections, shorten }
import ./soundalikes { is_taken, spelling_of }
import ./things { Thing }
import ./topics { Topics }

// A subject beside all the things in the household. Its candidates are the ways to describe it, in
// order of preference. None could mean any thing but a rival, so the rest are just for the claims.
pub type Lineup {
  pub readonly subject: Thing,
  pub readonly things: ProofOnly<List<Frozen<Thing>>>,
  full: Description,
  candidates: List<Selection>,
  rivals: List<Rival>,
}
  claim @full.kind == @subject.kind and @full.room == @subject.room
  claim @full.details == descriptions.details_of(@subject)
  claim are_all_selections(@candidates, @full.details.size)
  claim are_shortest_first(@candidates, @full)
  claim every rival in @rivals {
    @things.has(rival.thing) and rival.is_of(@subject, @full, @candidates)
  }

  claim every thing in @things {
    thing.id == @subject.id
      or is_unrelated(thing, @subject, @full, @candidates)
      or @rivals.any(rival => rival.thing == thing)
  }

pub fn Lineup.new(subject: Thing, things: [Frozen<Thing>]) -> Lineup {
  claim result.subject == subject and result.things == things

  full = descriptions.full(subject)
  candidates = candidates_of(full)
  found = rivals.find(subject, full, candidates, things)
  Lineup { subject, things: proof_only(things), full, candidates, rivals: found }
}

data Ranked { chosen: Selection, word_count: Int, lacks_room: Bool }

// Returns every way to shorten the description, with the fewest words first. A tie goes to one with
// the room, which helps someone who can't see a color, and then to the earlier features.
fn candidates_of(full: Description) -> List<Selection> {
  claim are_all_selections(result, full.details.size) and are_shortest_first(result, full)

  // The words are counted first, since a proof can't tell which items a sort's key is given.
  ranked = selections(full.details.size).map(chosen => Ranked {
    chosen,
    word_count: word_count(full, chosen),
    lacks_room: not names_room(full, chosen),
  })

  ranked.sorted_by(each => (each.word_count, each.lacks_room)).map(each => each.chosen)
}

spec fn are_shortest_first(candidates: [Selection], full: Description) -> Bool {
  every i, chosen in candidates {
    every earlier in 0..i {
      detail_words(shorten(full, candidates[earlier])) <= detail_words(shorten(full, chosen))
    }
  }
}

fn word_count(full: Description, chosen: Selection) -> Int {
  proved require every at in chosen { at < full.details.size }
  claim never panics
  claim result == detail_words(shorten(full, chosen))

  chosen.sum(at => full.details[at].words.size)
}

// Returns the description with the fewest words that could mean no other thing under these topics,
// or none if they all could.
pub fn Lineup.shortest(self, topics: Topics) -> Description? {
  // It fits the subject, and no other thing that's followed.
  claim if result is some(found) { found.fits(@subject) and not @is_ambiguous(found, topics) }

  // It's made of the subject's own phrases, each one whole, so no number in them is changed.
  claim if result is some(found) {
    @has_candidate(found)
      and found.kind == @subject.kind
      and every detail in found.details { detail == @subject.room or @subject.features.has(detail) }
  }

  // It doesn't repeat what the kind says.
  claim if result is some(found) {
    every detail in found.details { not @subject.goes_without_saying(detail) }
  }

  // There's always one, unless the full description is ambiguous.
  claim if result is none { @is_ambiguous(@full, topics) }

  // No choice of the subject's details would do in fewer words.
  claim every other: Selection {
    if is_selection(other, @full.details.size)
        and not @is_ambiguous(shorten(@full, other), topics) {
      result is some(found) and detail_words(found) <= detail_words(shorten(@full, other))
    }
  }

  prove @has_candidate(@full)
  followed = @followed_rivals(topics)
  for i, chosen in @candidates {
    invariant every done in @candidates[..i] { @is_ambiguous(shorten(@full, done), topics) }

    if not @could_mean_a_rival(i, followed) { return shorten(@full, chosen) }
  }

  none
}

// Comparing sounds is slow, so it's left until a candidate is about to be picked.
fn Lineup.could_mean_a_rival(self, candidate: Size, followed: [Size]) -> Bool {
  proved require candidate < @candidates.size and every at in followed { at < @rivals.size }
  claim never panics
  claim result == any at in followed {
    could_mean(shorten(@full, @candidates[candidate]), @subject, @rivals[at].thing)
  }

  if followed.any(at => @rivals[at].overlap is some(fits) and fits[candidate]) { return true }
  chosen = @candidates[candidate]
  if chosen.size == @full.details.size { return false }
  (description, spelling) = (shorten(@full, chosen), spelling_of(@full, chosen))
  for at in followed {
    rival = @rivals[at]
    if rival.is_soundalike and is_taken(description, spelling, @subject, rival.thing) {
      return true
    }
  }

  false
}

spec fn detail_words(description: Description) -> Int {
  description.details.sum(detail => detail.words.size)
}

pub spec fn Lineup.is_ambiguous(self, description: Description, topics: Topics) -> Bool {
  any other in @things {
    other.id != @subject.id and topics.covers(other) and could_mean(description, @subject, other)
  }
}

// Returns the positions of the rivals that the topics cover.
fn Lineup.followed_rivals(self, topics: Topics) -> List<Size> {
  claim every at in result { at < @rivals.size }
  claim every at, rival in @rivals { result.has(at) == topics.covers(rival.thing) }

  var found = List<Size>()
  for at, rival in @rivals {
    if topics.covers(rival.thing) { found.push(at) }
  }

  found
}

// Two things that a listener follows are never called the same, in an update or in full.
pub proof fn never_sound_alike(a: Lineup, b: Lineup, topics: Topics) {
  require a.subject.id != b.subject.id and not descriptions.are_confusable(a.subject, b.subject)
  require a.things.any(thing => thing == b.subject) and b.things.any(thing => thing == a.subject)
  require topics.covers(a.subject) and topics.covers(b.subject)
  claim if a.shortest(topics) is some(short_a) and b.shortest(topics) is some(short_b) {
    not short_a.sounds_like(short_b)
      and not short_a.sounds_like(b.full)
      and not a.full.sounds_like(b.full)
  }

  descriptions.full_loses_nothing(a.subject, b.subject)
  descriptions.full_loses_nothing(b.subject, a.subject)
  clear_ones_differ(a, a.full, b, b.full)

  // The shortest ones can't mean the other thing either.
  if a.shortest(topics) is some(short_a) and b.shortest(topics) is some(short_b) {
    clear_ones_differ(a, short_a, b, short_b)
    clear_ones_differ(a, short_a, b, b.full)
  }
}

proof fn clear_ones_differ(a: Lineup, of_a: Description, b: Lineup, of_b: Description) {
  require descriptions.can_be_told_apart(a.subject, b.subject)
  require a.has_candidate(of_a) and not could_mean(of_a, a.subject, b.subject)
  require b.has_candidate(of_b) and not could_mean(of_b, b.subject, a.subject)
  claim not of_a.sounds_like(of_b)

  prove a.full == descriptions.full(a.subject) and b.full == descriptions.full(b.subject)

  a.candidate_is_of_subject(of_a)
  b.candidate_is_of_subject(of_b)
  soundalikes.same_parts_fit(of_a, a.subject, of_b, b.subject)
  soundalikes.same_parts_fit(of_b, b.subject, of_a, a.subject)

  // Each would be a soundalike's name, which only a full description may be. But the full ones
  // differ.
  prove if of_a.sounds_like(of_b) { of_a == a.full and of_b == b.full }
}

proof fn Lineup.candidate_is_of_subject(self, description: Description) {
  require @has_candidate(description)
  claim description.is_of(@subject)
  claim description.details.size < @full.details.size or description == @full

  prove description.room is none
    or @subject.kind_says(@subject.room)
    or description.details.has(@subject.room)
}

pub spec fn Lineup.has_candidate(self, description: Description) -> Bool {
  any chosen in @candidates { shorten(@full, chosen) == description }
}
