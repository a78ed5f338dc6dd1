// What a report has changed in all that's known of a scope's parameters.

// These go from the least to the most that they call for. `Site.apply` has what each leads to.
pub type Change =
  | nothing
  // A further parameter is ignored.
  | ignores_more
  // Other parameters are taken for session ids, which moves the line between repeats and variants.
  | changes_sessions
  // A parameter has stopped being ignored, or being a stamp.
  | counts_again
  // A parameter has become a stamp.
  | gains_stamp

// Returns the one that stands for both.
pub fn greater(a: Change, b: Change) -> Change {
  if Int(a) >= Int(b) { a } else { b }
}
