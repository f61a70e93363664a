// Finds the shortest description of an event's subject. Comparing words is the slow part, so it's
// done once for each event, and each listener's search mostly uses the positions of the details.
import ./descriptions { Description }
import ./soundalikes { are_soundalikes, is_taken, may_sound_alike, spelling_of }
import ./things { Thing }
import ./topics { Topics }
import ./shortening {
  Selection, are_all_selections, could_mean, is_overlap, is_selection, names_room, overlap,
  selections, shorten,
}

// A subject beside all the things in the household, with its candidates in order of preference.
// `overlaps` has an entry for each thing, which says whether each of the candidates fits it, or is
// none if it's the subject or of another kind. `soundalikes` says which things may sound like it.
pub type Lineup {
  pub readonly subject: Thing,
  pub readonly things: List<Frozen<Thing>>,
  full: Description,
  candidates: List<Selection>,
  overlaps: List<List<Bool>?>,
  soundalikes: List<Bool>,
}
  claim @full.kind == @subject.kind and @full.room == @subject.room
  claim @full.details == descriptions.details_of(@subject)
  claim are_all_selections(@candidates, @full.details.size)
  claim every i, chosen in @candidates {
    every earlier in 0..i {
      word_count(@full, @candidates[earlier]) <= word_count(@full, chosen)
    }
  }

  claim @overlaps.size == @things.size and @soundalikes.size == @things.size
  claim every at, thing in @things {
    if thing.id == @subject.id {
      @overlaps[at] is none and not @soundalikes[at]
    } else {
      is_overlap(@overlaps[at], @full, @candidates, thing)
        and @soundalikes[at] == are_soundalikes(@subject, thing)
    }
  }

pub fn Lineup.new(subject: Thing, take things: List<Frozen<Thing>>) -> Lineup {
  claim result.subject == subject and result.things == old things

  full = descriptions.full(subject)
  candidates = selections(full.details.size)
    .sorted_by(chosen => (word_count(full, chosen), not names_room(full, chosen)))
  overlaps = things.map(thing => if thing.id == subject.id {
    none
  } else {
    overlap(full, candidates, thing)
  })

  may_sound_like_subject =
    things.map(thing => thing.id != subject.id and may_sound_alike(subject, thing))
  Lineup { subject, things, full, candidates, overlaps, soundalikes: may_sound_like_subject }
}

// Returns the description with the fewest words that could mean no other thing under these topics,
// or none if they all could. A tie goes to one with the room, which helps someone who can't see a
// color, and then to the earlier features.
pub fn Lineup.shortest(self, topics: Topics) -> Description? {
  // It fits the subject, and no other thing that's followed.
  claim if result is some(found) { found.fits(@subject) and not @is_ambiguous(found, topics) }

  // It's made of the subject's own phrases, each one whole, so no number in them is changed.
  claim if result is some(found) {
    @has_candidate(found)
      and found.kind == @subject.kind
      and every detail in found.details { detail == @subject.room or @subject.features.has(detail) }
  }

  // It doesn't repeat what the kind says.
  claim if result is some(found) {
    every detail in found.details { not @subject.goes_without_saying(detail) }
  }

  // There's always one, unless the full description is ambiguous.
  claim if result is none { @is_ambiguous(@full, topics) }

  // No choice of the subject's details would do in fewer words.
  claim every other: Selection {
    if is_selection(other, @full.details.size)
        and not @is_ambiguous(shorten(@full, other), topics) {
      result is some(found) and detail_words(found) <= detail_words(shorten(@full, other))
    }
  }

  prove @has_candidate(@full)
  rivals = @followed_rivals(topics)
  for i, chosen in @candidates {
    invariant every done in @candidates[..i] { @is_ambiguous(shorten(@full, done), topics) }

    if not @could_mean_a_rival(i, rivals) { return shorten(@full, chosen) }
  }

  none
}

// Comparing sounds is slow, so it's left until a candidate is about to be picked.
fn Lineup.could_mean_a_rival(self, candidate: Size, rivals: [Size]) -> Bool {
  proved require candidate < @candidates.size and every at in rivals { at < @things.size }
  proved require every at in rivals { @things[at].id != @subject.id }
  claim never panics
  claim result == any at in rivals {
    could_mean(shorten(@full, @candidates[candidate]), @subject, @things[at])
  }

  if rivals.any(at => @overlaps[at] is some(flags) and flags[candidate]) { return true }
  chosen = @candidates[candidate]
  if chosen.size == @full.details.size { return false }
  (description, spelling) = (shorten(@full, chosen), spelling_of(@full, chosen))
  for at in rivals {
    if @soundalikes[at] and is_taken(description, spelling, @subject, @things[at]) { return true }
  }

  false
}

spec fn detail_words(description: Description) -> Int {
  description.details.sum(detail => detail.words.size)
}

pub spec fn Lineup.is_ambiguous(self, description: Description, topics: Topics) -> Bool {
  any other in @things {
    other.id != @subject.id and topics.covers(other) and could_mean(description, @subject, other)
  }
}

// Returns the positions of the other followed things that a candidate might mean.
fn Lineup.followed_rivals(self, topics: Topics) -> List<Size> {
  claim every at in result { at < @things.size }
  claim every at, thing in @things {
    result.has(at) == ((@overlaps[at] is not none or @soundalikes[at]) and topics.covers(thing))
  }

  var found = List<Size>()
  for at, thing in @things {
    if (@overlaps[at] is not none or @soundalikes[at]) and topics.covers(thing) { found.push(at) }
  }

  found
}

fn word_count(full: Description, chosen: Selection) -> Int {
  require every at in chosen { at < full.details.size }
  claim result == detail_words(shorten(full, chosen))

  chosen.sum(at => full.details[at].words.size)
}

// Two things that a listener follows are never called the same, in an update or in full.
pub proof fn never_sound_alike(a: Lineup, b: Lineup, topics: Topics) {
  require a.subject.id != b.subject.id and not descriptions.are_confusable(a.subject, b.subject)
  require a.things.any(thing => thing == b.subject) and b.things.any(thing => thing == a.subject)
  require topics.covers(a.subject) and topics.covers(b.subject)
  claim if a.shortest(topics) is some(short_a) and b.shortest(topics) is some(short_b) {
    not short_a.sounds_like(short_b)
      and not short_a.sounds_like(b.full)
      and not a.full.sounds_like(b.full)
  }

  descriptions.full_loses_nothing(a.subject, b.subject)
  descriptions.full_loses_nothing(b.subject, a.subject)
  clear_ones_differ(a, a.full, b, b.full)

  // The shortest ones can't mean the other thing either.
  if a.shortest(topics) is some(short_a) and b.shortest(topics) is some(short_b) {
    clear_ones_differ(a, short_a, b, short_b)
    clear_ones_differ(a, short_a, b, b.full)
  }
}

proof fn clear_ones_differ(a: Lineup, of_a: Description, b: Lineup, of_b: Description) {
  require descriptions.can_be_told_apart(a.subject, b.subject)
  require a.has_candidate(of_a) and not could_mean(of_a, a.subject, b.subject)
  require b.has_candidate(of_b) and not could_mean(of_b, b.subject, a.subject)
  claim not of_a.sounds_like(of_b)

  prove a.full == descriptions.full(a.subject) and b.full == descriptions.full(b.subject)

  a.candidate_is_of_subject(of_a)
  b.candidate_is_of_subject(of_b)
  soundalikes.same_words_fit(of_a, a.subject, of_b, b.subject)
  soundalikes.same_words_fit(of_b, b.subject, of_a, a.subject)

  // Each would be a soundalike's name, which only a full description may be. But the full ones
  // differ.
  prove if of_a.sounds_like(of_b) { of_a == a.full and of_b == b.full }
}

proof fn Lineup.candidate_is_of_subject(self, description: Description) {
  require @has_candidate(description)
  claim description.is_of(@subject)
  claim description.details.size < @full.details.size or description == @full

  prove description.room is none
    or @subject.kind_says(@subject.room)
    or description.details.has(@subject.room)
}

pub spec fn Lineup.has_candidate(self, description: Description) -> Bool {
  any chosen in @candidates { shorten(@full, chosen) == description }
}
