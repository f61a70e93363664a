// Turns an event into an update for one listener, which has the description that they need.
import ./descriptions { Description }
import ./things { Thing }
import ./topics { Topics }
import ./words

// The rest of the sentence after its subject, such as "has reached 180 degrees". It's passed on
// exactly as it came. It begins with a letter, so that it can't run into a number before it.
pub type Message = Text
  where words.starts_with_letter(it) and not it.chars.any(c => c.is_unsafe_to_print())

pub data Event { subject: Thing, message: Message }

pub type Update { pub readonly event: Frozen<Event>, pub readonly description: Description }

// Returns none if the listener doesn't follow the subject. `things` is the whole household.
pub fn for_listener(topics: Topics, event: Frozen<Event>, things: [Thing]) -> Update? {
  if not topics.covers(event.subject) { return none }
  description = descriptions.shortest(event.subject, topics.followed(things))
    else panic("the household never has two confusable things")
  Update { event, description }
}
