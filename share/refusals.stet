// The codes of the refusals that the page does more with than show.

// This move, or taking back this tick, would change sizes, so the host has to be asked first.
pub const would_resize = "would_resize"
