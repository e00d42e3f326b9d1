// How far a repair has got.
pub table Stage | label: Str              | is_open: Bool {
  reported      | "Waiting for a quote"   | true
  quoted        | "Waiting for an answer" | true
  accepted      | "Ready to repair"       | true
  declined      | "Declined"              | true
  completed     | "Completed"             | false
  canceled      | "Canceled"              | false
}
