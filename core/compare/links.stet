// Compares two lists of links, by whether they lead to the same new material.

import ../ledger { Id, Ledger }
import ../names { Name }
import ../requests
import ../yields { Yields }
import ./verdict { Verdict, worse }

// What the crawl knows so far of the addresses that pages link.
pub data Evidence { ledger: read Ledger, yields: read Yields }

// A link that only one of two pages has. Links with the same key are taken for the same.
data LoneLink { id: Id, path: Text, key: u64 }

// Compares two pages' links. Those that differ only in the `suspects`, such as a session's id, are
// taken to be the same until each has yielded material of its own. A link that's yet to be fetched
// tells nothing, so the verdict can get worse later.
pub fn Evidence.compare_links(self, a: [Id], b: [Id], suspects: Set<Name>) -> Verdict {
  claim if result == :same { @covers(a, b, suspects) and @covers(b, a, suspects) }

  claim result != :different
  claim if result == :unsettled { @may_cover(a, b, suspects) and @may_cover(b, a, suspects) }

  only_a = @lone_links(a, b, suspects)
  only_b = @lone_links(b, a, suspects)
  original_keys = Set.of(only_a.filter(lone => @yields.is_original(lone.id)).map(lone => lone.key))
  if only_b.any(lone => @yields.is_original(lone.id) and original_keys.has(lone.key)) {
    return :leads_elsewhere
  }

  // So no two links that are taken for the same have each yielded material of their own.
  prove every one in only_a {
    every other in only_b {
      one.key != other.key or not (@yields.is_original(one.id) and @yields.is_original(other.id))
    }
  }

  (rest_of_a, rest_of_b) = (unmatched(only_a, only_b), unmatched(only_b, only_a))
  (of_a, of_b) = (@judge(rest_of_a, rest_of_b), @judge(rest_of_b, rest_of_a))
  proof @judges_the_rest(of_a, only_a, only_b, rest_of_a, rest_of_b)
  proof @judges_the_rest(of_b, only_b, only_a, rest_of_b, rest_of_a)
  worse(of_a, of_b)
}

// Whether `links` has each of the `others` that has yielded new material, but for the `suspects`.
pub spec fn Evidence.covers(self, links: [Id], others: [Id], suspects: Set<Name>) -> Bool {
  every other in others {
    not @yields.has_yielded(other) or links.has(other) or any link in links {
      @link_key(link, suspects) == @link_key(other, suspects)
        and not (@yields.is_original(link) and @yields.is_original(other))
    }
  }
}

// The same, where a link may also have other parameters, as in "/login?token=2".
pub spec fn Evidence.may_cover(self, links: [Id], others: [Id], suspects: Set<Name>) -> Bool {
  every other in others {
    not @yields.has_yielded(other) or links.has(other) or any link in links {
      @link_key(link, suspects) == @link_key(other, suspects)
        or @link_path(link) == @link_path(other)
    }
  }
}

spec fn Evidence.bears_out(self, verdict: Verdict, own: [LoneLink], others: [LoneLink]) -> Bool {
  verdict == :leads_elsewhere or every lone in own {
    not @yields.has_yielded(lone.id)
      or others.any(other => other.key == lone.key)
      or (verdict == :unsettled and others.any(other => other.path == lone.path))
  }
}

proof fn Evidence.judges_the_rest(
  self,
  verdict: Verdict,
  own: [LoneLink],
  others: [LoneLink],
  rest: [LoneLink],
  other_rest: [LoneLink],
) {
  require verdict != :different, every lone in other_rest { others.has(lone) }
  require every lone in own { rest.has(lone) or others.any(other => other.key == lone.key) }
  require if verdict == :same {
    every lone in rest { not @yields.has_yielded(lone.id) }
  }

  require if verdict == :unsettled {
    every lone in rest {
      not @yields.has_yielded(lone.id) or other_rest.any(other => other.path == lone.path)
    }
  }

  claim @bears_out(verdict, own, others)
}

fn Evidence.link_path(self, link: Id) -> Text? { requests.request_of(@ledger.address(link)).path }

fn Evidence.link_key(self, link: Id, suspects: Set<Name>) -> u64? {
  requests.request_of(@ledger.address(link)).key(suspects)
}

fn Evidence.lone_links(self, links: [Id], others: [Id], suspects: Set<Name>) -> List<LoneLink> {
  claim every link in links { others.has(link) or result.any(lone => lone.id == link) }
  claim every lone in result {
    links.has(lone.id)
      and @link_key(lone.id, suspects) == lone.key
      and @link_path(lone.id) == lone.path
  }

  shared = Set.of(others)
  links.filter(id => not shared.has(id)).map(id => {
    request = requests.request_of(@ledger.address(id))
    LoneLink { id, key: request.key(suspects), path: request.path }
  })
}

fn unmatched(own: [LoneLink], others: [LoneLink]) -> List<LoneLink> {
  claim every lone in own {
    result.has(lone) or others.any(other => other.key == lone.key)
  }

  keys = Set.of(others.map(lone => lone.key))
  own.filter(lone => not keys.has(lone.key))
}

// Judges the links of one page that have no match among the other's.
fn Evidence.judge(self, own: [LoneLink], others: [LoneLink]) -> Verdict {
  claim if result == :same {
    every lone in own { not @yields.has_yielded(lone.id) }
  }

  claim result != :different
  claim if result == :unsettled {
    every lone in own {
      not @yields.has_yielded(lone.id) or others.any(other => other.path == lone.path)
    }
  }

  yielding = own.filter(lone => @yields.has_yielded(lone.id))
  if yielding.is_empty() {
    return if own.any(lone => @ledger.states[lone.id] is :failed(_)) { :unsettled } else { :same }
  }

  // The other page may have the same links with other parameters, as in "/login?token=2".
  unknown =
    others.filter(lone => @ledger.states[lone.id] is not :fetched or @yields.is_copy(lone.id))
  paths = Set.of(unknown.map(lone => lone.path))
  prove every path in paths { unknown.any(other => other.path == path) }
  may_be_same = yielding.all(lone => paths.has(lone.path))
    and not others.any(lone => @yields.is_original(lone.id))

  if may_be_same { :unsettled } else { :leads_elsewhere }
}
