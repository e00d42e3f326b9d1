// What the two fields that pick a part by typing have in common. Sending either one's form can't be
// taken back, so it mustn't happen in place of a pick.

// A combobox leaves Enter to its form if no option is active. `on.keydown.enter` would miss it
// while Shift is held.
pub fn hold_enter(event: KeyEvent) {
  if event.key == "Enter" { event.prevent_default() }
}

// Stops the form, which would leave out a part that was typed and not picked. A form only reads the
// `form-problem` of a field that has a `form-part`, or whose name it needs.
pub fn problem(search: Str) -> Text? {
  if search.is_empty() { none } else { "Pick a part from the list, or clear this text." }
}
