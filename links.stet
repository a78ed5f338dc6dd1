// Follows the links that are reported. Each gets a record, and a page gets a place in its group.

part of frontier

fn Crawl.follow_links(edit self, found_on: Id, links: [Link]) -> List<Id> {
  claim every link in links { @ledger.has(link.text()) }

  var ids = List<Id>()
  for at, link in links {
    invariant @follows(old self)
    invariant every done in links[..at] { @ledger.has(done.text()) }

    ids.push(@follow_link(link, found_on))
  }

  ids
}

// Records a link, queues it if it's a new page of one of the crawl's sites, and returns its id.
fn Crawl.follow_link(edit self, link: Link, found_on: Id, redirects: Size = 0) -> Id {
  claim @ledger.has(link.text())

  if @ledger.find(link.text()) is some(known) {
    if @trails[found_on].nesting == 0 {
      @rescue(known, found_on)
    } else if link is :web(target) and @sites.find(target.site) is some(site) {
      @rescue_page(known, site, found_on)
    }

    return known
  }

  trail = Trail { found_on, redirects }
  :web(target) = link else return @discover(link, refusal_of(link), trail)
  site = @sites.find(target.site) else return @discover(link, :other_site, trail)
  if @is_unwanted(link) { return @discover(link, :unwanted, trail) }

  id = @discover(link, none, Trail { ..trail, site })
  @sites.wake(site).enqueue(id, @ledger)
  id
}

// What a page links to isn't lost because a file happened to embed it first.
fn Crawl.rescue(edit self, id: Id, page: Id) {
  is_too_deep = @ledger.states[id] is :refused(:nested_too_deeply)
  if is_too_deep or @ledger.states[id].depends_on_family() {
    _ = @ledger.queue_file(id, is_firm: true)
  }

  if is_too_deep { @trails[id] = Trail { found_on: page, nesting: 1 } }
}

// Nor is a page that a frame links to. If it has been left out as a file, it takes its turn as a
// page, or else an endless chain of frames would go ahead of everything.
fn Crawl.rescue_page(edit self, id: Id, site: SiteId, frame: Id) {
  if @ledger.states[id].is_left_out_as_file() {
    @reopen(id, site, frame)
  } else if @ledger.states[id].depends_on_family() {
    _ = @ledger.queue_file(id, is_firm: true)
  }
}

// Makes a waiting page of an address that was turned away.
fn Crawl.reopen(edit self, id: Id, site: SiteId, found_on: Id?) {
  claim @ledger.states == (old @ledger).states.with_item_at(id, :waiting_page)
  claim @trails[id].site == site
  claim every name: Text { @sites.has(name) == (old @sites).has(name) }

  @ledger.reopen(id)
  @trails[id] = Trail { found_on, site }
  @sites.wake(site).enqueue(id, @ledger)
}

spec fn Crawl.has_unwanted_ending(self, link: Link) -> Bool {
  link is :web(target) and endings.has_ending(target.text, @settings.unwanted)
}

fn Crawl.is_unwanted(self, link: Link) -> Bool {
  claim if result { @has_unwanted_ending(link) }

  link is :web(target) and @unwanted.covers(target.text)
}

table refusal_of(link: Link) -> Refusal? {
  :web(_)       => none
  :not_web(_)   => :not_web
  :malformed(_) => :malformed
}

// Records an address if it's new, and returns its id.
fn Crawl.discover(edit self, link: Link, refusal: Refusal?, trail: Trail) -> Id {
  proved require if refusal is some(why) { @has_grounds(reason_for(why), link, trail) }
  claim @ledger.find(link.text()) == result
  claim @carries_on(old self, if refusal is none { result } else { none })
  claim identical(self, Crawl {
    ..old self,
    ledger: @ledger,
    trails: @trails,
    first_links: @first_links,
    outsiders: @outsiders,
  })

  claim if (old @ledger).has(link.text()) {
    identical(self, old self)
  } else {
    result == (old @trails).size
      and @trails == old @trails + [trail]
      and @ledger.states
        == old @ledger.states + [if refusal is some(why) { :refused(why) } else { :waiting_page }]
  }

  if @ledger.find(link.text()) is some(known) { return known }

  if link is :web(target) and not @sites.has(target.site) {
    @outsiders.get_or_insert(target.site, []).push(@trails.size)
  }

  @trails.push(trail)
  @first_links = proof_only(@first_links + [link])
  @ledger.add(link.text(), refusal)
}
