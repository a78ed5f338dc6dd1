import ./compare/words { Words }
import ./ledger { Ledger }
import ./novelty { Block }
import ./requests
import ./yields { Yields }

// Observes a page with the given content, which is new the first time that a test uses it.
fn Parameters.see(edit self, path: Str, digest: u64) {
  words = Words.new([Block { hash: digest, size: 500 }], 100)
  is_new = not @scopes.any((_, scope) => scope.pages.any(page => page.seen.words.matches(words)))
  id = @scopes.get("/*")?.pages.size else 0
  seen = Sighting { id, words, links: [], links_digest: 0, is_new }
  (ledger, yields) = (Ledger.new(0), Yields.new())
  _ = @observe("/*", requests.request_of("http://a.test{path}"), seen, Evidence { ledger, yields })
}

fn Parameters.repeats(self, path: Str) -> Bool {
  @resemblance("/*", requests.request_of("http://a.test{path}")) == :repeat
}

fn Parameters.names(self) -> List<Text> { @findings().map(finding => finding.name) }

test "a session id is ignored after enough agreements, and an item's id isn't" {
  var parameters = Parameters.new(2)
  parameters.see("/item?id=1&session=a", 1)
  parameters.see("/item?id=2&session=b", 2)
  parameters.see("/item?id=1&session=c", 1)
  expect parameters.names() == [] and not parameters.repeats("/item?id=1&session=z")

  parameters.see("/item?id=2&session=d", 2)
  expect parameters.names() == ["session"]
  expect parameters.repeats("/item?id=1&session=z") and parameters.repeats("/item?id=2")
  expect not parameters.repeats("/item?id=3&session=a") and not parameters.repeats("/other?id=1")
  expect not parameters.has_learned("/news/*")
}

test "parameters that always come together are learned from pages that have none" {
  var parameters = Parameters.new(2)
  for digest, path in ["/a", "/b", "/c"] { parameters.see(path, u64(digest)) }
  parameters.see("/a?source=x&medium=y", 0)
  parameters.see("/b?source=x&medium=y", 1)
  expect parameters.names() == ["source", "medium"]
  expect parameters.repeats("/c?source=z") and not parameters.repeats("/d?source=x&medium=y")
}

test "a parameter that has made a difference isn't ignored, however often it makes none" {
  var parameters = Parameters.new(2)
  parameters.see(each("/calendar?month=0", "/calendar"), 1)
  for month in 1..100 { parameters.see("/calendar?month={month}", 0) }
  expect parameters.names() == []
}

test "a parameter that was ignored too soon counts again" {
  var parameters = Parameters.new(2)
  for id in 0..3 { parameters.see("/item?id={id}", 0) }
  expect parameters.repeats("/item?id=4")

  parameters.see("/item?id=3", 3)
  expect parameters.names() == [] and not parameters.repeats("/item?id=4")
}

test "one edited page doesn't undo what many showed" {
  var parameters = Parameters.new(2)
  for session in 0..10 { parameters.see("/news?session={session}", 0) }
  parameters.see("/news?session=a", 1)
  expect parameters.names() == ["session"]

  parameters.see("/news?session=b", 2)
  expect parameters.names() == []
}
