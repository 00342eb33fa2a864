// Names that people have typed, which are often in Arabic.

// Use this for a name in a sentence. Otherwise a browser may take the numbers and punctuation
// beside it for part of the Arabic, and draw them in the wrong order. Unlike <bdi>, it also works
// in a title, an option or a dialog's question.
pub fn isolated(name: Str) -> Text {
  if name.is_ascii() { name } else { "\u{2068}{name}\u{2069}" }
}
