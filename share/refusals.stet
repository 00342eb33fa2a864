// The refusals that the page gives too, in the same words as the server.

pub const still_to_sit =
  "The list is final, so only the host can take your turn off. Ask her, and then you can leave."

pub fn needs_later_end(earliest: Str) -> Text {
  "Not everyone would fit, even with the smallest design. The artist would have to stay until {earliest}."
}
