// Learns which of a scope's parameters are stamps. A page that's asked for with one value of a
// stamp puts a new one on its links, as it would a session id, so each visit finds further
// addresses for the same pages. This goes by addresses alone, since a page may be different on
// every visit. A parameter is also a stamp if redirects that differ in it have the same targets.

import xxh
import ./changes { Change, greater }
import ./ledger { Id, Ledger }
import ./names { Name, Parameter }
import ./requests { Request }
import ./shapes

pub type Stamps {
  min_pages: Size,
  votes: Map<Name, Votes> = Map(),
  pub readonly names: Set<Name> = Set(),
  // The scope's pages that were fetched, and the key of each, which leaves out the stamps.
  pages: List<Id> = [],
  visited: Set<u64> = Set(),
  // By their kind, which is the names of their parameters.
  redirects: Map<List<Name>, Redirects> = Map(),
}

// What's known of the redirects of one kind.
data Redirects {
  // The first to each page that has yielded new material.
  first: Map<Id, Id> = Map(),
  // The targets of later ones, by the parameters in which those differed from the first.
  shared_targets: Map<List<Name>, Set<Id>> = Map(),
  // The keys and targets of those that led to nothing further, and how many repeated a target.
  dead_keys: Set<u64> = Set(),
  dead_targets: Set<Id> = Set(),
  repeats: Int = 0,
}

// Counts the pages that were asked for with a parameter, and have links with it.
data Votes {
  // The hashes of the values that pages gave nearly all of their links, in place of their own. One
  // that comes from a clock is given out by several pages, which count as one.
  stamps: Set<u64> = Set(),
  others: Int = 0,
}

pub fn Stamps.new(min_pages: Size) -> Stamps { Stamps { min_pages } }

// Returns whether an address differs only in stamps from a page that was fetched.
pub fn Stamps.is_revisit(self, request: Request) -> Bool {
  not @names.is_empty() and @visited.has(request.unordered_key(@names))
}

// Learns from a page that was fetched. `elsewhere` has the stamps of the site's other scopes, which
// are all there is to go by if this one's pages have no telling links.
pub fn Stamps.observe(
  edit self,
  page: Id,
  request: Request,
  linked: [Id],
  elsewhere: Set<Name>,
  ledger: Ledger,
) -> Change {
  links = Set.of(linked).map(id => ledger.address(id))
  var change = Change.nothing
  for own in request.parameters {
    change = greater(change, @vote(own, request, links, elsewhere))
  }

  if request.token() is some(own) {
    change = greater(change, @vote(own, request, links, elsewhere))
  }

  @pages.push(page)
  if change != :nothing {
    @visited = keys_of(@pages, @names, ledger)
  } else if not @names.is_empty() {
    @visited.add(request.unordered_key(@names))
  }

  change
}

// Has a page's links say whether one of its `own` parameters is a stamp.
fn Stamps.vote(
  edit self,
  own: Parameter,
  request: Request,
  links: [Str],
  elsewhere: Set<Name>,
) -> Change {
  offers = offers_for(own, request, links)

  // One link to the next month, or to a random topic, also has a new value each time. So a single
  // link only tells if it takes the parameter to another path.
  is_telling = offers.size > 1
    or (own.name.is_site_wide()
      and offers.any(offer => requests.request_of(offer.link).path != request.path))

  if not is_telling { return @adopt(own.name, elsewhere) }
  @count(own.name, usual_among(offers), xxh.xxh64(own.value))
}

// A link that has a parameter, and the hash of the value that it gives it.
data Offer { link: Str, value: u64 }

fn Offer.new(link: Str, value: Str) -> Offer {
  from link

  Offer { link, value: xxh.xxh64(value) }
}

// Returns what a page's links have in place of its `own` value of a parameter.
fn offers_for(own: Parameter, request: Request, links: [Str]) -> List<Offer> {
  match own.name {
    :plain(_) | :numbered(_) | :in_folder(_) =>
      links.filter_map(link => Offer.new(link, try requests.value_in(link, own.name)))
    // A thread may link nothing but its forum, whose first word would pass for a stamp. So only the
    // links of the page's own shape tell anything.
    :first_word => {
      shape = shapes.own_shape(request)
      links.filter_map(link => {
        linked = requests.request_of(link)
        word = try linked.parameters.first_where(parameter => parameter.name == :first_word)
        if shapes.own_shape(linked) == shape { Offer.new(link, word.value) } else { none }
      })
    }
    // A link's token is a numbered name that the page lacks, or else the page's own if it keeps
    // that.
    :token => links.filter_map(link => {
      linked = requests.request_of(link)
      if linked.tokens_beyond(request).keys().first() is some(:numbered(name)) {
        return Offer.new(link, name)
      }

      is_kept = linked.parameters.any(parameter => parameter.name.written() == own.value)
      if is_kept { Offer.new(link, own.value) } else { none }
    })
  }
}

// Returns the value that over three quarters of a page's links have. The rest may have been pasted
// into a post.
fn usual_among(offers: [Offer]) -> u64? {
  var values = offers.map(offer => offer.value)
  values.sort()
  middle = values[values.size / 2]
  if 4 * values.count(value => value == middle) > 3 * values.size { middle } else { none }
}

// Takes on those stamps of the site's other scopes that this one's redirects have.
pub fn Stamps.adopt_for_redirects(edit self, elsewhere: Set<Name>, ledger: Ledger) -> Change {
  var change = Change.nothing
  for name in @redirects.keys().flat_map(kind => kind) {
    change = greater(change, @adopt(name, elsewhere))
  }

  if change != :nothing { @visited = keys_of(@pages, @names, ledger) }
  change
}

fn Stamps.adopt(edit self, name: Name, elsewhere: Set<Name>) -> Change {
  is_new = name.is_site_wide() and elsewhere.has(name) and not @votes.has(name) and @names.add(name)
  if is_new { :gains_stamp } else { :nothing }
}

// Learns from a redirect to a page that has yielded new material. Only the first one of its kind
// stands for that page, since it may be an error page that unrelated addresses are sent to.
pub fn Stamps.observe_redirect(
  edit self,
  redirect: Id,
  request: Request,
  target: Id,
  elsewhere: Set<Name>,
  ledger: Ledger,
) -> Change {
  edit redirects = @redirects.get_or_insert(names_of(request), Redirects {})
  first = redirects.first.get_or_insert(target, redirect)
  if first == redirect { return @observe(redirect, request, [], elsewhere, ledger) }

  earlier = requests.request_of(ledger.address(first))
  names = request.cleared_if_same(earlier)
  if earlier.path != request.path or names.all(name => @names.has(name)) { return :nothing }

  edit targets = redirects.shared_targets.get_or_insert(names, Set())
  if not targets.add(target) or targets.size != @min_pages { return :nothing }

  // Several posts' numbers lead to one topic, but they still say which topic it is.
  stamps = @names.union(Set.of(names))
  if keys_of(redirects.first.values(), stamps, ledger).size < redirects.first.size {
    return :nothing
  }

  @names = stamps
  @visited = keys_of(@pages, @names, ledger)
  :gains_stamp
}

// Notes a redirect that led to nothing further. Returns whether it's one of the first `few` of its
// kind to have the target of an earlier one.
pub fn Stamps.note_dead_end(
  edit self,
  redirect: Id,
  request: Request,
  target: Id,
  few: Size,
) -> Bool {
  edit redirects = @redirects.get_or_insert(names_of(request), Redirects {})

  // One may be a passing error, so it takes two of them to make a visit.
  key = request.unordered_key(@names)
  if not redirects.dead_keys.add(key) and @visited.add(key) { @pages.push(redirect) }

  if redirects.dead_targets.add(target) { return false }
  redirects.repeats += 1
  redirects.repeats <= few
}

fn names_of(request: Request) -> List<Name> {
  request.parameters.map(parameter => parameter.name.stand_in() else parameter.name)
}

fn keys_of(pages: [Id], stamps: Set<Name>, ledger: Ledger) -> Set<u64> {
  Set.of(pages.map(id => requests.request_of(ledger.address(id)).unordered_key(stamps)))
}

// A count has to double to undo a change, which keeps a scope from being indexed again and again.
fn Stamps.count(edit self, name: Name, usual: u64?, own: u64) -> Change {
  edit cast = @votes.get_or_insert(name, Votes {})
  match usual {
    some(value) if value != own => cast.stamps.add(value)
    // The clock may not have moved on since this page's address was stamped.
    some(value) if cast.stamps.has(value) => {}
    else => cast.others += 1
  }

  stamped = cast.stamps.size
  if stamped >= @min_pages and stamped > cast.others and @names.add(name) { return :gains_stamp }

  if cast.others > 2 * stamped and @names.swap_remove(name) { :counts_again } else { :nothing }
}
