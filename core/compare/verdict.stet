// What comes of comparing two pages, or their files or their links.

// How two pages compare, from the most alike to the least.
pub type Verdict =
  | same
  // They differ in something whose content isn't known, such as a file that failed.
  | unsettled
  // They look the same, but one leads to new material that the other doesn't.
  | leads_elsewhere
  | different

pub fn Verdict.may_be_same(self) -> Bool { self is :same | :unsettled }

pub fn worse(a: Verdict, b: Verdict) -> Verdict {
  if Int(a) >= Int(b) { a } else { b }
}
