// Keeps the crawl's sites, and the line in which they take turns.
//
// A site leaves the line when it has nothing to fetch, and most changes to it can give it
// something. So a site is changed through `wake`, which puts it back in line.

import ./ledger { Id, Ledger }
import ./site { Choice, Site }
import ./turns { Turns }

// A site's position among the crawl's sites.
pub type SiteId = Size

pub type Sites {
  // A name is such as "a.test".
  pub readonly by_name: Map<Text, Site> = Map(),
  turns: Turns = Turns.new(),
}

pub spec fn Sites.is_in_line(self, site: SiteId) -> Bool { @turns.has(site) }

// Whether each site that has a page to fetch is in line for a turn, and so is that page's group.
pub spec fn Sites.is_fair(self) -> Bool {
  every site in 0..@count() {
    @at(site).is_fair() and (not @at(site).has_work() or @is_in_line(site))
  }
}

pub spec fn Sites.has_pages_of(self, earlier: Sites) -> Bool {
  @count() == earlier.count() and every site in 0..@count() {
    every id: Id { @at(site).has_page(id) == earlier.at(site).has_page(id) }
  }
}

pub fn Sites.new() -> Sites { Sites {} }

pub fn Sites.count(self) -> Size { @by_name.size }

pub fn Sites.has(self, name: Str) -> Bool { @by_name.has(name) }

pub fn Sites.find(self, name: Str) -> SiteId? { @by_name.position(name) }

pub fn Sites.at(self, site: SiteId) -> read Site {
  require site < @count()

  @by_name.value_at(site)
}

// Adds a site, which gets the next position.
pub fn Sites.add(edit self, name: Str, take home: Site) {
  if not home.groups.is_empty() { @turns.join(@by_name.size) }
  @by_name[name] = home
}

// Lends a site to be changed, and puts it in line if it isn't there already.
pub fn Sites.wake(edit self, site: SiteId) -> edit Site {
  @turns.join(site)
  @by_name.value_at(site)
}

// Lends a site for a change that can't give it a page to fetch, such as counting one. The Crawl's
// claims show that it doesn't.
pub fn Sites.quietly(edit self, site: SiteId) -> edit Site { @by_name.value_at(site) }

// Takes a page from the first site in line that has one.
pub fn Sites.choose(edit self, ledger: Ledger) -> Choice? {
  claim if (old self).is_fair() { @is_fair() }
  claim @has_pages_of(old self)

  while @turns.next() is some(site) {
    invariant if (old self).is_fair() { @is_fair() }
    invariant @has_pages_of(old self)

    choice = @by_name.value_at(site).choose(ledger) else continue
    @turns.join(site, choice.cost)
    return choice
  }

  none
}
