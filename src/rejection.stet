// Why a request was rejected. A rejected request changes nothing.
pub type Rejection =
  | unknown    // There's no such command.
  | bad(Part)  // That part of the request is missing, malformed or too long.
  | full       // The household has no room for another thing.

pub type Part = id | kind | room | features

pub fn Rejection.reply(self) -> Text {
  match self {
    :unknown => "ERR unknown"
    :bad(part) => "ERR bad {part.name}"
    :full => "ERR full"
  }
}
