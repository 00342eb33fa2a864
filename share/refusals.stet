// The codes of the refusals that the page does more with than show.

// Taking back this tick would change sizes, so the host has to be asked first.
pub const would_resize = "would_resize"
