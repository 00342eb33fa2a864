// The refusals that the page does more with than show.
import ./designs { DesignSize }

// This move, or taking back this tick, would change sizes, so the host has to be asked first.
pub const would_resize = "would_resize"

// The guest in the chair would be left with that size, so the host has to be asked first.
pub fn would_shrink_to(size: DesignSize) -> Text { "would_shrink_to_{size.name}" }

pub const still_to_sit =
  "The list is final, so only the host can take your turn off. Ask her, and then you can leave."

pub fn needs_later_end(earliest: Str) -> Text {
  "Not everyone would fit, even with the smallest design. The artist would have to stay until {earliest}."
}
