import ./address { parse }

test "parameters come from the end of the path and from the query" {
  request = request_of("http://a.test/a;b/shop;session=1F?size=m&&new;q=a=b")
  expect request.path == "/a;b/shop"
  expect request.parameters.map(it => (it.name, it.value))
    == [(:plain("session"), "1F"), (:plain("size"), "m"), (:plain("new"), ""), (:plain("q"), "a=b")]
}

fn taken_apart(path: Str) -> Text {
  request = request_of("http://a.test{path}")
  pairs = request.parameters.map(it => " {it.text().cut('=').0}:{it.value}")
  "{request.path}{pairs.join("")}"
}

test taken_apart {
  "/(S(x1))/topic.aspx?t=6"     => "/topic.aspx #S:x1 t:6"
  "/a/(X(1)S(x1))/b/c;d=2?e=3"  => "/a/b/c #X:1 #S:x1 d:2 e:3"
  "/(A(1))/b/(B())/"            => "/b/ #A:1 #B:"
  "/(S(a;b=c&d))/"              => "/ #S:a;b=c&d"
  "//(S(x1))//a"                => "///a #S:x1"
  "/a/(S(x1))"                  => "/a/(S(x1))"
  "/a?to=/(S(x1))/b"            => "/a to:/(S(x1))/b"
  "/Moon_(film)/(S(x1))/(B(2))" => "/Moon_(film)/(B(2)) #S:x1"
}

test "any other folder stays in the path" {
  folder = each(
    "()",
    "(S)",
    "(())",
    "((x1))",
    "S(x1)",
    "(s(x1))",
    "(1(x1))",
    "(SS(x1))",
    "(S(x1)",
    "(S(x1)))",
    "(S(x(1))",
    "(S(x(1)))",
    "a(S(x1))",
    "(S(x1))a",
    "(S(x1)a)",
    "(S(1))(X(2))",
    "(S(1)x(2))",
    "%28S%28x1%29%29",
  )

  expect taken_apart("/{folder}/a") == "/{folder}/a"
}

fn parameters_in(path: Str) -> Text {
  whole = parse("http://a.test{path}") else panic("the test's address is invalid")
  request_of(whole.text).parameters.map(found => found.text()).join(" ")
}

test parameters_in {
  "/view.php?17-Title&p=3" => `{first}=17-Title p=3`
  "/view.php;s=1?17;print" => `s=1 {first}=17 print=`
  "/2027/view2.php?t17"    => `{first}=t17`
  "/(S(1))/?17"            => `#S=1 {first}=17`
  "/view.php?t17=1"        => "t17=1"
  "/view.php?print&17"     => "print= 17="
  "/view.php?caf%C3%A9"    => "caf%C3%A9="
  "/topic/6?x17"           => "x17="
  "/topic/6-title/?17"     => "17="
  `/view.php?{first}=1`    => "%7Bfirst%7D=1"
}

test "one parameter's value is the same as in the whole request" {
  query = each("", "?sid=1", "?a=2&sid", "?xsid=2&sid=3&sid=4", "?a=sid;sid=5", "?&=6", "?S=9")
  folder = each("a;sid=0", "(S(1))", "(X(S)S(2))/(S(3))", "(S(4)")
  text = "http://sid.test/{folder}/{each("b", "(X(5))")}{each("", ";sid=7", ";a=8")}{query}"
  name =
    each(Name.of("sid"), Name.of("a"), Name.of(""), Name.of("S"), :in_folder("S"), :in_folder("X"))
  first = request_of(text).parameters.first_where(parameter => parameter.name == name)?.value
  expect value_in(text, name) == first
}

test "links are the same but for a page's own parameters, though those are in folders" {
  own = request_of("http://a.test/(S(1))/list")
  digests = ["/(X(1)S(2))/a", "/(S(3))/(X(1))/a", "/(X(2)S(2))/a", "/(X(1)S(2))/b"].map(path => {
    links_digest(["http://a.test{path}"], own)
  })

  expect digests[0] == digests[1] and Set.of(digests).size == 3
}
