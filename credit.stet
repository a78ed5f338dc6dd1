// Credits new material to the page that had it, and to each page and redirect on the way there.

part of frontier

// New material counts for its own page, and for the pages that led to it. That keeps an index or a
// gallery going, though it has few words of its own.
fn Crawl.credit_new_material(edit self, id: Id) {
  claim identical(@trails, old @trails)

  @credit_way_to(@page_behind(id))
  if @trails[id].nesting > 1 { @reconsider(id) }
}

// Credits a page, and each page and redirect on the way to it.
//
// A page is only credited once. Otherwise a trap's first page, whose menu leads to the whole site,
// would keep the trap going.
fn Crawl.credit_way_to(edit self, page: Id) {
  var way: List<Id> = [page]
  while way.pop() is some(at) {
    if @yields.is_credited(at) { continue }

    @credit(at)
    if @redirected_from.get(at) is some(redirect) { way.push(redirect) }
    if @trails[at].found_on is some(source) { way.push(@page_behind(source)) }
  }
}

fn Crawl.credit(edit self, page: Id) {
  @yields.credit(page)
  @sites.wake(@site_of(page)).credit(page)

  for redirect in @unobserved_redirects.swap_remove(page) else [] {
    invariant @carries_on(old self, none)

    @observe_redirect(redirect, page)
  }

  @note_original(page)
}

// A direct link would have been the first to find the target, unless that was known already. So the
// link gets its credit even if another page has found the target since, and had it fetched.
fn Crawl.note_redirect(edit self, id: Id, target: Id) {
  if @redirected_from.has(target) { return }

  // Each chain starts at its earliest address, so a loop of redirects never becomes one here.
  var start = id
  while start >= target { start = @redirected_from.get(start) else return }

  @redirected_from[target] = id
  if @yields.is_credited(target) { @credit_way_to(id) }
}

fn Crawl.note_original(edit self, page: Id) {
  if @yields.is_original(page) and @trails[page].found_on is some(source) { @reconsider(source) }
}

// A page that has led to new material, itself or through a file, may now be seen to differ from its
// twin. If it had been credited as a copy, then the page before it has now led to some too.
fn Crawl.reconsider(edit self, source: Id) {
  var at = @note_inner_files(source)
  while @trails[at].site is some(site) {
    is_copy = @sites.wake(site).reconsider(at, Evidence { ledger: @ledger, yields: @yields })
    if is_copy or not @yields.tell_apart(at) or not @yields.is_credited(at) { return }
    at = @note_inner_files(@trails[at].found_on else return)
  }
}

// Notes a file that has yielded new material, and the files between it and its page's own. Returns
// that page.
fn Crawl.note_inner_files(edit self, id: Id) -> Id {
  walk_to_page(@trails, id, file => @yields.note_new_file(file))
}

// Returns the page that a file was embedded in, or a page itself.
fn Crawl.page_behind(self, id: Id) -> Id {
  walk_to_page(@trails, id, _ => {})
}

// Goes back from a file to its page, and visits each file on the way that isn't the page's own.
fn walk_to_page(trails: [Trail], id: Id, visit_inner: fn(Id)) -> Id {
  var at = id
  while trails[at].nesting > 0 {
    if trails[at].nesting > 1 { visit_inner(at) }
    at = trails[at].found_on else panic("a file is always found on something")
  }

  at
}
