import ./requests { request_of }

fn resolved(link: Str) -> Text {
  match resolve("https://a.test/news/today?page=2", link) {
    :web(address) => address.text
    :not_web(_) => "not web"
    :malformed(_) => "malformed"
  }
}

test resolved {
  "sport"                     => "https://a.test/news/sport"
  "../about#staff"            => "https://a.test/about"
  "#top"                      => "https://a.test/news/today?page=2"
  "?page=3"                   => "https://a.test/news/today?page=3"
  "//cdn.test/a.css"          => "https://cdn.test/a.css"
  "HTTP://A.Test:80"          => "http://a.test/"
  "http://a.test:443/?"       => "http://a.test:443/"
  "/%7eann/a%2fb/%2E%2e/c%3f" => "https://a.test/~ann/c%3F"
  " /café menu\n/1 "          => "https://a.test/caf%C3%A9%20menu/1"
  "\\docs\\a?b=\\"            => "https://a.test/docs/a?b=%5C"
  "/100%"                     => "https://a.test/100%25"
  "/?b=2&a=%7e"               => "https://a.test/?b=2&a=%7e"
  "/wiki/Talk:Moon"           => "https://a.test/wiki/Talk:Moon"
  "12:30.html"                => "https://a.test/news/12:30.html"
  "https:Talk:Moon"           => "https://a.test/news/Talk:Moon"
  "https:http://b.test/"      => "https://a.test/news/http://b.test/"
  "https: a.png"              => "https://a.test/news/%20a.png"
  "http: b.test/"             => "malformed"
  "///@/a"                    => "malformed"
  "ftp:/b.test/"              => "not web"
  "mailto:ann@a.test"         => "not web"
  "JavaScript:go('a b')"      => "not web"
  "http://"                   => "malformed"
  "http://a b/"               => "malformed"
}

fn site_of(text: Str) -> Text? { parse(text)?.site }

test site_of {
  "http://www.a.test/"   => "a.test"
  "https://a.test/x"     => "a.test"
  "https://a.test:8443/" => "a.test:8443"
  "https://blog.a.test"  => "blog.a.test"
  "a.test/x"             => none
  "ftp://a.test/"        => none
}

table Piece | text: Str {
  slash     | "/"
  backslash | "\\"
  dot       | "."
  percent   | "%"
  two       | "2"
  letter    | "e"
  mark      | "?"
  colon     | ":"
  at        | "@"
  space     | " "
  accent    | "é"
  scheme    | "http://"
}

test "an address that was resolved reads back unchanged" (pieces: List<Piece>) {
  link = pieces.map(piece => piece.text).join("")
  if resolve("http://a.test/b/c", link) is :web(address) {
    expect parse(address.text) == address
    expect request_of(address.text).path.starts_with("/")
  }
}

// The URL Standard's reading of a link, for each way that it can start.
test "a link's scheme and slashes say whether a host comes next, as they do in a browser" {
  (own, written) = (each("http", "https"), each("", "http:", "https:", "HTTP:", "hTTps:"))
  slashes = each("", "/", "\\", "//", "/\\", "/\t/", "///", "\\\\/\\", "/////")

  // What follows them, and how that reads as a host, from the root and from the page.
  (rest, as_host, from_root, from_page) = each(
    ("b.test/c?d", "b.test/c?d", "/b.test/c?d", "/x/b.test/c?d"),
    ("1b:81/c", "1b:81/c", "/1b:81/c", "/x/1b:81/c"),
    ("b/../c", "b/c", "/c", "/x/c"),
    (":81/c", "", "/:81/c", "/x/:81/c"),
    ("?d", "", "/?d", "/x/y?d"),
    ("#top", "", "/", "/x/y?z"),
    ("", "", "/", "/x/y?z"),
  )

  scheme = if written == "" { copy own } else { written.lower_ascii().trim_suffix(":") }
  count = slashes.bytes.count(byte => byte != '\t')
  link = "{written}{slashes}{rest}"
  found = resolve("{own}://a.test/x/y?z", link)
  if scheme == own and count < 2 {
    expect found.text() == "{own}://a.test{if count == 1 { from_root } else { from_page }}"
  } else if as_host == "" {
    expect found == :malformed(link)
  } else {
    expect found is :web(target) and target.text == "{scheme}://{as_host}"
  }
}
