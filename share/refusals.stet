// The refusals that the page does more with than show.

// This move, or taking back this tick, would change sizes, so the host has to be asked first.
pub const would_resize = "would_resize"

pub const still_to_sit =
  "The list is final, so only the host can take your turn off. Ask her, and then you can leave."

pub fn needs_later_end(earliest: Str) -> Text {
  "Not everyone would fit, even with the smallest design. The artist would have to stay until {earliest}."
}
