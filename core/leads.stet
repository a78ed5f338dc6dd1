// Remembers which addresses have yielded new material, to tell whether two pages lead to the same.

import ./address
import ./ledger { Id, Ledger }

// How two pages compare, from the most alike to the least.
pub type Verdict =
  | same
  // They differ in something whose content isn't known, such as a file that failed.
  | unsettled
  // They look the same, but one leads to new material that the other doesn't.
  | leads_elsewhere
  | different

pub fn worse(a: Verdict, b: Verdict) -> Verdict {
  if Int(a) >= Int(b) { a } else { b }
}

pub type Leads {
  // The pages that had new material, or led to some.
  credited: Set<Id> = Set(),
  // The same, for files that other files embed.
  new_files: Set<Id> = Set(),
  // The pages that looked like an earlier one. One of them may be credited in place of its
  // original.
  copies: Set<Id> = Set(),
}

// A link that only one of two pages has. Links with the same key are taken for the same.
data Lead { id: Id, path: Text, key: u64 }

pub fn Leads.new() -> Leads { Leads {} }

// Returns false if the page was credited already.
pub fn Leads.credit(edit self, page: Id) -> Bool { @credited.add(page) }

pub fn Leads.is_credited(self, page: Id) -> Bool { @credited.has(page) }

pub fn Leads.note_new_file(edit self, file: Id) { @new_files.add(file) }

pub fn Leads.note_copy(edit self, page: Id) { @copies.add(page) }

fn Leads.has_yielded(self, id: Id) -> Bool { @credited.has(id) or @new_files.has(id) }

pub fn Leads.is_original(self, id: Id) -> Bool { @has_yielded(id) and not @copies.has(id) }

// Compares two pages' links. Those that differ only in the `suspects`, such as a session's id, are
// taken to be the same until each has yielded material of its own. A link that's yet to be fetched
// tells nothing, so the verdict can get worse later.
pub fn Leads.compare(self, a: [Id], b: [Id], suspects: Set<Text>, ledger: Ledger) -> Verdict {
  only_a = leads_beyond(a, b, suspects, ledger)
  only_b = leads_beyond(b, a, suspects, ledger)
  original_keys = Set.of(only_a.filter(lead => @is_original(lead.id)).map(lead => lead.key))
  if only_b.any(lead => @is_original(lead.id) and original_keys.has(lead.key)) {
    return :leads_elsewhere
  }

  (rest_of_a, rest_of_b) = (unmatched(only_a, only_b), unmatched(only_b, only_a))
  worse(@judge(rest_of_a, rest_of_b, ledger), @judge(rest_of_b, rest_of_a, ledger))
}

fn leads_beyond(links: [Id], others: [Id], suspects: Set<Text>, ledger: Ledger) -> List<Lead> {
  shared = Set.of(others)
  links.filter(id => not shared.has(id)).map(id => {
    request = address.request_of(ledger.address(id))
    Lead { id, key: request.key(suspects), path: request.path }
  })
}

fn unmatched(own: [Lead], others: [Lead]) -> List<Lead> {
  keys = Set.of(others.map(lead => lead.key))
  own.filter(lead => not keys.has(lead.key))
}

// Judges the links of one page that have no match among the other's.
fn Leads.judge(self, own: [Lead], others: [Lead], ledger: Ledger) -> Verdict {
  yielding = own.filter(lead => @has_yielded(lead.id))
  if yielding.is_empty() {
    return if own.any(lead => ledger.states[lead.id] is :failed(_)) { :unsettled } else { :same }
  }

  // The other page may have the same links with other parameters, as in "/login?token=2".
  unknown = others.filter(lead => ledger.states[lead.id] is not :fetched or @copies.has(lead.id))
  paths = Set.of(unknown.map(lead => lead.path))
  may_be_same =
    yielding.all(lead => paths.has(lead.path)) and not others.any(lead => @is_original(lead.id))

  if may_be_same { :unsettled } else { :leads_elsewhere }
}
