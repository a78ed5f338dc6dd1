// Chooses which pages a web preservation crawl should fetch next. The caller does the fetching: it
// asks a Crawl for the `next` address, and reports back with `accept`, `redirect` or `give_up`.

pub module

import ./core/address { Address }
import ./core/ledger { Id, Ledger, Refusal }

export const default_max_nesting = 8

pub data Settings {
  // The most fetches to hand out, counting pages, embedded files and fetches that fail.
  allowance: Size,
  // How many embedded files or redirects may stand between a page and a file that it needs. Files
  // go first, so an endless chain of them would otherwise hold up every page.
  max_nesting: Size = default_max_nesting,
}

// Why an address is being fetched.
pub type Purpose = seed | page | file

pub data Fetch { id: Int, address: Text, purpose: Purpose }

// What the crawler found in a page or a file. Addresses may be relative to the one it fetched.
pub data Content { links: List<Text> = [], embedded: List<Text> = [] }

pub type Status = pending | in_flight | fetched | skipped

pub table Reason    | description: Str {
  other_site        | "not on a seed's site"
  not_web           | "not http or https"
  malformed         | "not a valid address"
  nested_too_deeply | "behind too long a chain of embedded files"
  fetch_failed      | "the fetch failed"
  allowance_spent   | "the allowance ran out"
}

// What has become of an address.
pub data Record {
  address: Text,
  status: Status,
  // Only a skipped address has a reason.
  reason: Reason? = none,
  // What the crawler said about a fetch that failed.
  detail: Text = "",
  // The page or file that led to it. A seed has none.
  found_on: Text? = none,
}

pub type Problem = bad_seed(Text) | not_in_flight(Int)

Problem is Shown {
  fn text(self) -> Text {
    match self {
      :bad_seed(seed) => "the seed {seed} isn't a whole http or https address"
      :not_in_flight(id) => "fetch {id} wasn't handed out, or was already reported"
    }
  }
}

// How an address was reached.
type Trail {
  found_on: Id? = none,
  // This is 0 for a page, 1 for a file that a page embeds, 2 for one that such a file embeds, and
  // so on.
  nesting: Size = 0,
}

pub type Crawl {
  settings: Settings,
  ledger: Ledger,
  // One for each address in the ledger.
  trails: List<Trail> = [],
  sites: Set<Text> = Set(),
  seeds: Deque<Id> = Deque(),
  pages: Deque<Id> = Deque(),
}

// Starts a crawl of the sites that the seeds are on.
export fn Crawl.new(seeds: [Text], settings: Settings) -> Crawl fails Problem {
  var crawl = Crawl { settings, ledger: Ledger.new(settings.allowance) }
  for text in seeds {
    seed = address.parse(text) else fail Problem.bad_seed(text)
    crawl.sites.add(seed.site)
    if crawl.ledger.find(seed.text) is none {
      id = crawl.discover(seed.text, none, Trail {})
      crawl.seeds.push_back(id)
    }
  }

  crawl
}

// Hands out the next fetch, or none if there's nothing to fetch now. The crawl is over when it
// returns none and every fetch has been reported.
export fn Crawl.next(edit self) -> Fetch? {
  if @ledger.is_spent() { return none }
  if @ledger.has_waiting_file() {
    id = @ledger.hand_out_file()
    return Fetch { id, address: @ledger.address(id), purpose: :file }
  }

  (id, purpose) = try @choose_page()
  @ledger.hand_out_page(id)
  Fetch { id, address: @ledger.address(id), purpose }
}

// A page that was embedded after it was queued has gone out as a file, so it's passed over.
fn Crawl.choose_page(edit self) -> (Id, Purpose)? {
  while @seeds.pop_front() is some(id) {
    if @ledger.states[id] is :waiting_page { return (id, :seed) }
  }

  while @pages.pop_front() is some(id) {
    if @ledger.states[id] is :waiting_page { return (id, :page) }
  }

  none
}

// Reports a page or a file that was fetched and kept.
export fn Crawl.accept(edit self, fetch_id: Int, content: Content) fails Problem {
  id = @in_flight_id(fetch_id)
  @ledger.finish(id, none)
  for link in content.embedded { @follow_embedded(id, link) }
  for link in content.links { @follow_link(id, link) }
}

// Reports that the server answered with another address.
export fn Crawl.redirect(edit self, fetch_id: Int, target: Str) fails Problem {
  id = @in_flight_id(fetch_id)
  @ledger.finish(id, none)
  if @trails[id].nesting > 0 { @follow_embedded(id, target) } else { @follow_link(id, target) }
}

// Reports a fetch that failed, or that the crawler wouldn't make. It isn't handed out again.
export fn Crawl.give_up(edit self, fetch_id: Int, why: Str) fails Problem {
  id = @in_flight_id(fetch_id)
  @ledger.finish(id, why)
}

fn Crawl.in_flight_id(self, fetch_id: Int) -> Id fails Problem {
  if @ledger.states.get(fetch_id) is not :in_flight { fail :not_in_flight(fetch_id) }
  fetch_id
}

fn Crawl.follow_link(edit self, found_on: Id, link: Str) {
  trail = Trail { found_on }
  target = @resolve(link, trail, found_on) else return
  if @ledger.find(target.text) is not none { return }

  if @sites.has(target.site) {
    id = @discover(target.text, none, trail)
    @pages.push_back(id)
  } else {
    _ = @discover(target.text, :other_site, trail)
  }
}

// A page needs its files wherever they're served from, so the site doesn't matter here.
fn Crawl.follow_embedded(edit self, found_on: Id, link: Str) {
  trail = Trail { found_on, nesting: @trails[found_on].nesting + 1 }
  target = @resolve(link, trail, found_on) else return
  if @trails[found_on].nesting > @settings.max_nesting {
    _ = @discover(target.text, :nested_too_deeply, trail)
    return
  }

  id = @discover(target.text, none, trail)
  if @ledger.queue_file(id) { @trails[id] = trail }
}

// Returns the address that a link leads to. If there's none, it records the link as it was written.
fn Crawl.resolve(edit self, link: Str, trail: Trail, base: Id) -> Address? {
  refusal: Refusal = match address.resolve(@ledger.address(base), link) {
    :web(target) => return target
    :not_web => :not_web
    :malformed => :malformed
  }

  _ = @discover(link, refusal, trail)
  none
}

// Records an address if it's new, and returns its id.
fn Crawl.discover(edit self, text: Str, refusal: Refusal?, trail: Trail) -> Id {
  if @ledger.find(text) is some(known) { return known }

  @trails.push(trail)
  @ledger.add(text, refusal)
}

// How many addresses have been discovered.
export fn Crawl.discovered(self) -> Size { @ledger.states.size }

// Returns the record of the address that was discovered `index`th, counting from 0.
export fn Crawl.record(self, index: Int) -> Record? {
  if not 0 <= index < @discovered() { return none }

  (status, reason) = @standing(index)
  Record {
    address: @ledger.address(index),
    status,
    reason,
    detail: if @ledger.states[index] is :failed(why) { why } else { "" },
    found_on: @trails[index].found_on.map(id => copy @ledger.address(id)),
  }
}

// Returns the record of a whole address, however it's spelled, or none if it wasn't discovered.
export fn Crawl.look_up(self, text: Str) -> Record? {
  @record(try @ledger.find(address.parse(text)?.text else text))
}

fn Crawl.standing(self, id: Id) -> (Status, Reason?) {
  match @ledger.states[id] {
    :in_flight => (:in_flight, none)
    :fetched => (:fetched, none)
    :failed(_) => (:skipped, :fetch_failed)
    :refused(refusal) => (:skipped, reason_for(refusal))
    :waiting_page | :waiting_file if @ledger.is_spent() => (:skipped, :allowance_spent)
    :waiting_page | :waiting_file => (:pending, none)
  }
}

table reason_for(refusal: Refusal) -> Reason {
  :other_site        => :other_site
  :not_web           => :not_web
  :malformed         => :malformed
  :nested_too_deeply => :nested_too_deeply
}
