// The codes of the refusals that the page does more with than show.

// This move, or taking back this tick, would change sizes, so the host has to be asked first.
pub const would_resize = "would_resize"

// Catching up needs a later end. The message's one value is the earliest that would do, as 21:35.
pub const needs_later_end = "needs_later_end"
