// Remembers which addresses have yielded new material, to tell whether two pages lead to the same.

import ./ledger { Id, Ledger }
import ./names { Name }
import ./requests

// How two pages compare, from the most alike to the least.
pub type Verdict =
  | same
  // They differ in something whose content isn't known, such as a file that failed.
  | unsettled
  // They look the same, but one leads to new material that the other doesn't.
  | leads_elsewhere
  | different

pub fn Verdict.may_be_same(self) -> Bool { self is :same | :unsettled }

pub fn worse(a: Verdict, b: Verdict) -> Verdict {
  if Int(a) >= Int(b) { a } else { b }
}

pub type Leads {
  // The pages that had new material, or led to some.
  credited: Set<Id> = Set(),
  // The same, for files that other files embed, such as a frame in a frame.
  new_files: Set<Id> = Set(),
  // The pages that may be the same as an earlier one. One of them may be credited in place of its
  // original.
  copies: Set<Id> = Set(),
  // The addresses that were found before their site was one of the crawl's.
  adopted: Set<Id> = Set(),
}

// A link that only one of two pages has. Links with the same key are taken for the same.
data Lead { id: Id, path: Text, key: u64 }

pub fn Leads.new() -> Leads { Leads {} }

pub fn Leads.credit(edit self, page: Id) { @credited.add(page) }

pub fn Leads.is_credited(self, page: Id) -> Bool { @credited.has(page) }

pub fn Leads.note_new_file(edit self, file: Id) { @new_files.add(file) }

pub fn Leads.note_copy(edit self, page: Id) { @copies.add(page) }

pub fn Leads.is_copy(self, page: Id) -> Bool { @copies.has(page) }

// Notes that a page is no copy after all, and returns whether it had been taken for one.
pub fn Leads.tell_apart(edit self, page: Id) -> Bool { @copies.swap_remove(page) }

pub fn Leads.adopt(edit self, id: Id) { @adopted.add(id) }

pub fn Leads.is_adopted(self, id: Id) -> Bool { @adopted.has(id) }

fn Leads.has_yielded(self, id: Id) -> Bool { @credited.has(id) or @new_files.has(id) }

pub fn Leads.is_original(self, id: Id) -> Bool { @has_yielded(id) and not @copies.has(id) }

// Compares two pages' links. Those that differ only in the `suspects`, such as a session's id, are
// taken to be the same until each has yielded material of its own. A link that's yet to be fetched
// tells nothing, so the verdict can get worse later.
pub fn Leads.compare(self, a: [Id], b: [Id], suspects: Set<Name>, ledger: Ledger) -> Verdict {
  claim if result == :same {
    @covers(a, b, suspects, ledger) and @covers(b, a, suspects, ledger)
  }

  claim result != :different
  claim if result == :unsettled {
    @may_cover(a, b, suspects, ledger) and @may_cover(b, a, suspects, ledger)
  }

  only_a = leads_beyond(a, b, suspects, ledger)
  only_b = leads_beyond(b, a, suspects, ledger)
  original_keys = Set.of(only_a.filter(lead => @is_original(lead.id)).map(lead => lead.key))
  if only_b.any(lead => @is_original(lead.id) and original_keys.has(lead.key)) {
    return :leads_elsewhere
  }

  // So no two links that are taken for the same have each yielded material of their own.
  prove every one in only_a {
    every other in only_b {
      one.key != other.key or not (@is_original(one.id) and @is_original(other.id))
    }
  }

  (rest_of_a, rest_of_b) = (unmatched(only_a, only_b), unmatched(only_b, only_a))
  (of_a, of_b) = (@judge(rest_of_a, rest_of_b, ledger), @judge(rest_of_b, rest_of_a, ledger))
  proof @judges_the_rest(of_a, only_a, only_b, rest_of_a, rest_of_b)
  proof @judges_the_rest(of_b, only_b, only_a, rest_of_b, rest_of_a)
  worse(of_a, of_b)
}

// Whether `links` has each of the `others` that has yielded new material, but for the `suspects`.
pub spec fn Leads.covers(
  self,
  links: [Id],
  others: [Id],
  suspects: Set<Name>,
  ledger: Ledger,
) -> Bool {
  every other in others {
    not @has_yielded(other) or links.has(other) or any link in links {
      link_key(link, suspects, ledger) == link_key(other, suspects, ledger)
        and not (@is_original(link) and @is_original(other))
    }
  }
}

// The same, where a link may also have other parameters, as in "/login?token=2".
pub spec fn Leads.may_cover(
  self,
  links: [Id],
  others: [Id],
  suspects: Set<Name>,
  ledger: Ledger,
) -> Bool {
  every other in others {
    not @has_yielded(other) or links.has(other) or any link in links {
      link_key(link, suspects, ledger) == link_key(other, suspects, ledger)
        or link_path(link, ledger) == link_path(other, ledger)
    }
  }
}

spec fn Leads.bears_out(self, verdict: Verdict, own: [Lead], others: [Lead]) -> Bool {
  verdict == :leads_elsewhere or every lead in own {
    not @has_yielded(lead.id)
      or others.any(other => other.key == lead.key)
      or (verdict == :unsettled and others.any(other => other.path == lead.path))
  }
}

proof fn Leads.judges_the_rest(
  self,
  verdict: Verdict,
  own: [Lead],
  others: [Lead],
  rest: [Lead],
  other_rest: [Lead],
) {
  require verdict != :different, every lead in other_rest { others.has(lead) }
  require every lead in own { rest.has(lead) or others.any(other => other.key == lead.key) }
  require if verdict == :same {
    every lead in rest { not @has_yielded(lead.id) }
  }

  require if verdict == :unsettled {
    every lead in rest {
      not @has_yielded(lead.id) or other_rest.any(other => other.path == lead.path)
    }
  }

  claim @bears_out(verdict, own, others)
}

fn link_path(link: Id, ledger: Ledger) -> Text? { requests.request_of(ledger.address(link)).path }

fn link_key(link: Id, suspects: Set<Name>, ledger: Ledger) -> u64? {
  requests.request_of(ledger.address(link)).key(suspects)
}

fn leads_beyond(links: [Id], others: [Id], suspects: Set<Name>, ledger: Ledger) -> List<Lead> {
  claim every link in links { others.has(link) or result.any(lead => lead.id == link) }
  claim every lead in result {
    links.has(lead.id)
      and link_key(lead.id, suspects, ledger) == lead.key
      and link_path(lead.id, ledger) == lead.path
  }

  shared = Set.of(others)
  links.filter(id => not shared.has(id)).map(id => {
    request = requests.request_of(ledger.address(id))
    Lead { id, key: request.key(suspects), path: request.path }
  })
}

fn unmatched(own: [Lead], others: [Lead]) -> List<Lead> {
  claim every lead in own {
    result.has(lead) or others.any(other => other.key == lead.key)
  }

  keys = Set.of(others.map(lead => lead.key))
  own.filter(lead => not keys.has(lead.key))
}

// Judges the links of one page that have no match among the other's.
fn Leads.judge(self, own: [Lead], others: [Lead], ledger: Ledger) -> Verdict {
  claim if result == :same {
    every lead in own { not @has_yielded(lead.id) }
  }

  claim result != :different
  claim if result == :unsettled {
    every lead in own {
      not @has_yielded(lead.id) or others.any(other => other.path == lead.path)
    }
  }

  yielding = own.filter(lead => @has_yielded(lead.id))
  if yielding.is_empty() {
    return if own.any(lead => ledger.states[lead.id] is :failed(_)) { :unsettled } else { :same }
  }

  // The other page may have the same links with other parameters, as in "/login?token=2".
  unknown = others.filter(lead => ledger.states[lead.id] is not :fetched or @copies.has(lead.id))
  paths = Set.of(unknown.map(lead => lead.path))
  prove every path in paths { unknown.any(other => other.path == path) }
  may_be_same =
    yielding.all(lead => paths.has(lead.path)) and not others.any(lead => @is_original(lead.id))

  if may_be_same { :unsettled } else { :leads_elsewhere }
}
