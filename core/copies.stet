// The ways in which an address can resemble a page that was fetched. Each scope has a group for
// each of them, so that copies can't crowd out its other pages.
//
// Repeats and variants are the duplicates. They differ from the page only in parameters that are
// ignored, so they're known to be the same, where the others only may be.

pub table Resemblance | label: Str   | is_duplicate: Bool {
  // It differs only in parameters that make no difference.
  repeat              | "repeats"    | true
  // The same, but in more than a session's id, so it may yet show that one of the others matters.
  variant             | "variants"   | true
  // It differs only in stamps or in its spelling, as by "www.", so it's probably the same page,
  // however that looks this time.
  revisit             | "revisits"   | false
  // It will look the same, but may lead elsewhere.
  lookalike           | "lookalikes" | false
}

// Returns the shape of a scope's group for such copies, as in "/forum?{repeats}". No address has
// that shape, since its braces are escaped.
pub fn Resemblance.shape_in(self, scope: Str) -> Text { "{scope}?\{{@label}}" }
