// Remembers which addresses have yielded new material, to tell whether two pages lead to the same.

import ./address
import ./ledger { Id, Ledger }

// How two pages compare, from the most alike to the least.
pub type Verdict =
  | same
  // They only differ in something that couldn't be fetched.
  | unsettled
  // They look the same, but one leads to new material that the other doesn't.
  | leads_elsewhere
  | different

pub fn worse(a: Verdict, b: Verdict) -> Verdict {
  if Int(a) >= Int(b) { a } else { b }
}

pub type Leads {
  // The pages that had new material, or led to some.
  credited: Set<Id> = Set(),
  // The pages that looked like an earlier one. One of them may be credited in place of its
  // original.
  copies: Set<Id> = Set(),
}

// A link that only one of two pages has. Links with the same key may still be to the same page.
data Lead { id: Id, key: u64 }

pub fn Leads.new() -> Leads { Leads {} }

// Returns false if the page was credited already.
pub fn Leads.credit(edit self, page: Id) -> Bool { @credited.add(page) }

pub fn Leads.is_credited(self, page: Id) -> Bool { @credited.has(page) }

pub fn Leads.note_copy(edit self, page: Id) { @copies.add(page) }

pub fn Leads.is_original(self, page: Id) -> Bool { @credited.has(page) and not @copies.has(page) }

// Compares two pages' links. Those that differ only in the `suspects`, such as a session's id, are
// taken to be the same until each has yielded material of its own. A link that's yet to be fetched
// tells nothing, so the verdict can get worse later.
pub fn Leads.compare(self, a: [Id], b: [Id], suspects: Set<Text>, ledger: Ledger) -> Verdict {
  only_a = leads_beyond(a, b, suspects, ledger)
  only_b = leads_beyond(b, a, suspects, ledger)
  worse(@judge(only_a, only_b, ledger), @judge(only_b, only_a, ledger))
}

fn leads_beyond(links: [Id], others: [Id], suspects: Set<Text>, ledger: Ledger) -> List<Lead> {
  shared = Set.of(others)
  links.filter(id => not shared.has(id)).map(id => {
    Lead { id, key: address.request_of(ledger.address(id)).key(suspects) }
  })
}

fn Leads.judge(self, own: [Lead], others: [Lead], ledger: Ledger) -> Verdict {
  keys = Set.of(others.map(lead => lead.key))
  original_keys = Set.of(others.filter(lead => @is_original(lead.id)).map(lead => lead.key))
  unmatched = own.filter(lead => not keys.has(lead.key))
  if unmatched.any(lead => @credited.has(lead.id))
      or own.any(lead => @is_original(lead.id) and original_keys.has(lead.key)) {
    :leads_elsewhere
  } else if unmatched.any(lead => ledger.states[lead.id] is :failed(_)) {
    :unsettled
  } else {
    :same
  }
}
