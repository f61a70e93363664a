// Why a request was rejected. A rejected request changes nothing.
import ./things { Id }

pub type Rejection =
  | unknown         // There's no such command.
  | bad(Field)      // That field of the request is missing, malformed or too long.
  | missing         // There's no such thing or state, or the listener doesn't follow that topic.
  | confusable(Id)  // A listener couldn't tell the thing from the one with this id.
  | full            // There's no capacity for another thing, listener, topic or state.
  | stopping        // The broker is shutting down.

pub type Field = id | kind | room | features | number | name | message | topic

pub fn Rejection.reply(self) -> Text {
  match self {
    :unknown => "ERR unknown"
    :bad(field) => "ERR bad {field.name}"
    :missing => "ERR missing"
    :confusable(id) => "ERR confusable {id}"
    :full => "ERR full"
    :stopping => "ERR down"
  }
}
