fn resolved(link: Str) -> Text {
  match resolve("https://a.test/news/today?page=2", link) {
    :web(address) => address.text
    :not_web(_) => "not web"
    :malformed(_) => "malformed"
  }
}

test resolved {
  "sport"                     => "https://a.test/news/sport"
  "../about#staff"            => "https://a.test/about"
  "#top"                      => "https://a.test/news/today?page=2"
  "?page=3"                   => "https://a.test/news/today?page=3"
  "//cdn.test/a.css"          => "https://cdn.test/a.css"
  "HTTP://A.Test:80"          => "http://a.test/"
  "http://a.test:443/?"       => "http://a.test:443/"
  "/%7eann/a%2fb/%2E%2e/c%3f" => "https://a.test/~ann/c%3F"
  " /café menu\n/1 "          => "https://a.test/caf%C3%A9%20menu/1"
  "\\docs\\a?b=\\"            => "https://a.test/docs/a?b=%5C"
  "/100%"                     => "https://a.test/100%25"
  "/?b=2&a=%7e"               => "https://a.test/?b=2&a=%7e"
  "/wiki/Talk:Moon"           => "https://a.test/wiki/Talk:Moon"
  "12:30.html"                => "https://a.test/news/12:30.html"
  "https:Talk:Moon"           => "https://a.test/news/Talk:Moon"
  "https:http://b.test/"      => "https://a.test/news/http://b.test/"
  "https: a.png"              => "https://a.test/news/%20a.png"
  "http: b.test/"             => "malformed"
  "///@/a"                    => "malformed"
  "ftp:/b.test/"              => "not web"
  "mailto:ann@a.test"         => "not web"
  "JavaScript:go('a b')"      => "not web"
  "http://"                   => "malformed"
  "http://a b/"               => "malformed"
}

fn site_of(text: Str) -> Text? { parse(text)?.site }

test site_of {
  "http://www.a.test/"   => "a.test"
  "https://a.test/x"     => "a.test"
  "https://a.test:8443/" => "a.test:8443"
  "https://blog.a.test"  => "blog.a.test"
  "a.test/x"             => none
  "ftp://a.test/"        => none
}

test "parameters come from the end of the path and from the query" {
  request = request_of("http://a.test/a;b/shop;session=1F?size=m&&new;q=a=b")
  expect request.path == "/a;b/shop"
  expect request.parameters.map(it => "{it.name}:{it.value}")
    == ["session:1F", "size:m", "new:", "q:a=b"]
}

fn taken_apart(path: Str) -> Text {
  request = request_of("http://a.test{path}")
  "{request.path}{request.parameters.map(it => " {it.name}:{it.value}").join("")}"
}

test taken_apart {
  "/(S(x1))/topic.aspx?t=6"     => "/topic.aspx #S:x1 t:6"
  "/a/(X(1)S(x1))/b/c;d=2?e=3"  => "/a/b/c #X:1 #S:x1 d:2 e:3"
  "/(A(1))/b/(B())/"            => "/b/ #A:1 #B:"
  "/(S(a;b=c&d))/"              => "/ #S:a;b=c&d"
  "//(S(x1))//a"                => "///a #S:x1"
  "/a/(S(x1))"                  => "/a/(S(x1))"
  "/a?to=/(S(x1))/b"            => "/a to:/(S(x1))/b"
  "/Moon_(film)/(S(x1))/(B(2))" => "/Moon_(film)/(B(2)) #S:x1"
}

test "any other folder stays in the path" {
  folder = each(
    "()",
    "(S)",
    "(())",
    "((x1))",
    "S(x1)",
    "(s(x1))",
    "(1(x1))",
    "(SS(x1))",
    "(S(x1)",
    "(S(x1)))",
    "(S(x(1))",
    "(S(x(1)))",
    "a(S(x1))",
    "(S(x1))a",
    "(S(x1)a)",
    "(S(1))(X(2))",
    "(S(1)x(2))",
    "%28S%28x1%29%29",
  )

  expect taken_apart("/{folder}/a") == "/{folder}/a"
}

table Piece | text: Str {
  slash     | "/"
  backslash | "\\"
  dot       | "."
  percent   | "%"
  two       | "2"
  letter    | "e"
  mark      | "?"
  colon     | ":"
  at        | "@"
  space     | " "
  accent    | "é"
  scheme    | "http://"
}

test "an address that was resolved reads back unchanged" (pieces: List<Piece>) {
  link = pieces.map(piece => piece.text).join("")
  if resolve("http://a.test/b/c", link) is :web(address) {
    expect parse(address.text) == address
    expect request_of(address.text).path.starts_with("/")
  }
}

fn parameters_in(path: Str) -> Text {
  whole = parse("http://a.test{path}") else panic("the test's address is invalid")
  request_of(whole.text).parameters.map(found => "{found.name}={found.value}").join(" ")
}

test parameters_in {
  "/view.php?17-Title&p=3" => `{first}=17-Title p=3`
  "/view.php;s=1?17;print" => `s=1 {first}=17 print=`
  "/2027/view2.php?t17"    => `{first}=t17`
  "/(S(1))/?17"            => `#S=1 {first}=17`
  "/view.php?t17=1"        => "t17=1"
  "/view.php?print&17"     => "print= 17="
  "/view.php?caf%C3%A9"    => "caf%C3%A9="
  "/topic/6?x17"           => "x17="
  "/topic/6-title/?17"     => "17="
  `/view.php?{first}=1`    => "%7Bfirst%7D=1"
}

test "one parameter's value is the same as in the whole request" {
  query = each("", "?sid=1", "?a=2&sid", "?xsid=2&sid=3&sid=4", "?a=sid;sid=5", "?&=6", "?S=9")
  folder = each("a;sid=0", "(S(1))", "(X(S)S(2))/(S(3))", "(S(4)")
  text = "http://sid.test/{folder}/{each("b", "(X(5))")}{each("", ";sid=7", ";a=8")}{query}"
  name = each("sid", "a", "", "S", "#S", "#X")
  first = request_of(text).parameters.first_where(parameter => parameter.name == name)?.value
  expect value_in(text, name) == first
}

// The URL Standard's reading of a link, for each way that it can start.
test "a link's scheme and slashes say whether a host comes next, as they do in a browser" {
  (own, written) = (each("http", "https"), each("", "http:", "https:", "HTTP:", "hTTps:"))
  slashes = each("", "/", "\\", "//", "/\\", "/\t/", "///", "\\\\/\\", "/////")

  // What follows them, and how that reads as a host, from the root and from the page.
  (rest, as_host, from_root, from_page) = each(
    ("b.test/c?d", "b.test/c?d", "/b.test/c?d", "/x/b.test/c?d"),
    ("1b:81/c", "1b:81/c", "/1b:81/c", "/x/1b:81/c"),
    ("b/../c", "b/c", "/c", "/x/c"),
    (":81/c", "", "/:81/c", "/x/:81/c"),
    ("?d", "", "/?d", "/x/y?d"),
    ("#top", "", "/", "/x/y?z"),
    ("", "", "/", "/x/y?z"),
  )

  scheme = if written == "" { copy own } else { written.lower_ascii().trim_suffix(":") }
  count = slashes.bytes.count(byte => byte != '\t')
  link = "{written}{slashes}{rest}"
  found = resolve("{own}://a.test/x/y?z", link)
  if scheme == own and count < 2 {
    expect found.text() == "{own}://a.test{if count == 1 { from_root } else { from_page }}"
  } else if as_host == "" {
    expect found == :malformed(link)
  } else {
    expect found is :web(target) and target.text == "{scheme}://{as_host}"
  }
}
