// How a message shows text that the user wrote.

must only panic explicitly

// Editors slip in byte-order marks and no-break spaces, which a terminal wouldn't show.
pub fn quote(text: Str) -> Text {
  visible = text.replace("\u{feff}", `\u{feff}`).replace("\u{a0}", `\u{a0}`)
  "\"{visible}\""
}
