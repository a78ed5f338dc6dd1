// Shows each site what its pages held and where its redirects led, so that it can learn which
// parameters make no difference.

part of frontier

// Remembers what an address held. A page is observed once its files have been reported too.
fn Crawl.note_content(
  edit self,
  id: Id,
  content: Content,
  files: [Link],
  links: [Link],
  link_ids: [Id],
) {
  claim identical(@ledger, old @ledger)
  claim if (old self).is_reporting(id) { @has_taken_in(id) }

  has_fingerprint = not content.fingerprint.is_empty()
  words = Words.new(content.fingerprint, @settings.min_new_bytes)
  var inner = List<Id>(), outer = List<Id>()
  for at, link in links {
    :web(target) = link else continue
    if @sites.has(target.site) { inner.push(link_ids[at]) } else { outer.push(link_ids[at]) }
  }

  // These lists are kept for good, and a copy has no spare room.
  named = @ids_of(web_addresses(files)) + inner + outer
  @responses.note_fetch(id, if has_fingerprint { words } else { none }, copy named[..], @ledger)
  if @trails[id].site is none { return }

  // With no words of its own, it's taken for a copy until it has been compared.
  if not @yields.is_credited(id) { @yields.note_copy(id) }

  request = requests.request_of(@ledger.address(id))
  seen = Sighting {
    id,
    words,
    has_fingerprint,
    links: copy inner[..],
    outer_links: copy outer[..],
    links_digest: requests.links_digest(inner.map(link => @ledger.address(link)), request),
  }

  @backlog.complete(seen, @ids_of(files.map(file => file.text())), @responses, @ledger)
}

fn web_addresses(links: [Link]) -> List<Str> {
  links.filter_map(link => if link is :web(_) { link.text() } else { none })
}

fn Crawl.ids_of(self, addresses: [Str]) -> List<Id> {
  addresses.map(text => @ledger.find(text) else panic("each link has been followed"))
}

fn Crawl.note_target(edit self, id: Id, target: Id) {
  claim identical(@ledger, old @ledger)
  claim if (old self).is_reporting(id) { @has_taken_in(id) }

  @responses.note_redirect(id, target)
  @finish_page(id)
}

// Shows each site the pages that were only waiting for the fetch of `id` to end. It learns from
// them which parameters make no difference.
fn Crawl.observe_ready(edit self, id: Id) {
  claim identical(@ledger, old @ledger)
  claim if (old self).has_taken_in(id) { @is_sound() }

  var ready = @backlog.take_ready(id, @responses, @ledger)
  spec all = ready
  spec taken = self
  for at, seen in take ready {
    invariant @carries_on(taken, none)
    invariant every done in all[..at] { not @is_under_way(done.id) }

    page = seen.id
    judged = Sighting { ..seen, is_new: @yields.is_credited(page) }
    evidence = Evidence { ledger: @ledger, yields: @yields }
    is_copy = @sites.wake(@site_of(page)).observe(judged, evidence)
    if is_copy {
      @yields.note_copy(page)
      if @yields.is_credited(page) { @reconsider(page) }
    } else if @yields.tell_apart(page) {
      @note_original(page)
    }

    @finish_page(page)
  }
}

// Lets go of the copies that were held while a page was under way. A file has none.
fn Crawl.finish_page(edit self, id: Id) {
  claim identical(@ledger, old @ledger) and not @is_under_way(id)

  if @trails[id].site is some(site) { @sites.wake(site).finish(id) }
}

// Shows a site one of its redirects, once the target has yielded new material.
fn Crawl.observe_redirect(edit self, id: Id, target: Id) {
  if not @yields.is_credited(target) {
    @unobserved_redirects.get_or_insert(target, []).push(id)
    return
  }

  @sites.wake(@site_of(id)).observe_redirect(id, @responses.end_of(target), @ledger)
}
