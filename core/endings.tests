test is_ending {
  ".mp4"       => true
  ".7z"        => true
  ".C"         => true
  ".abcdefgh"  => true
  ".abcdefghi" => false
  "mp4"        => false
  "."          => false
  ""           => false
  ".tar.gz"    => false
  ".mp4 "      => false
  ".a_b"       => false
  ".é"         => false
}

fn is_film(text: Str) -> Bool { Endings.new([".Mp4", ".test"]).covers(text) }

test is_film {
  "http://a.test/a.mp4"         => true
  "http://a.test/a.MP4"         => true
  "http://a.test/.mp4"          => true
  "http://a.test/a.tar.mp4"     => true
  "http://a.test/a.mp4?t=1/2.x" => true
  "http://a.test/a.mp4;s=1.x"   => true
  "http://a.test/a;b/c.mp4"     => true
  "http://a.test/(S(x1))/c.mp4" => true
  "http://a.test/"              => false
  "http://a.mp4/"               => false
  "http://a.test/get?f=/a.mp4"  => false
  "http://a.test/a.mp4/"        => false
  "http://a.test/a.mp4/b"       => false
  "http://a.test/a.mp4;s=1/b"   => false
  "http://a.test/a.mp4%3Bs=1"   => false
  "http://a.test/a.mp4.html"    => false
  "http://a.test/amp4"          => false
  "http://a.test/a;f=a.mp4"     => false
  "http://a.test/a.mp45"        => false
}

const pieces: List<Text> = ["/", ".", ";", "?", "a", "A", "4", ".a", ".A4"]

test "an address is covered exactly when its last part, up to any semicolon, ends so" (
  picks: List<u8>,
) {
  rest = picks.first_items(8).map(pick => pieces[Int(pick) % pieces.size]).join("")
  last = rest.cut('?').0.split('/').last() else ""
  name = last.cut(';').0.lower_ascii()
  expect Endings.new([".A", ".a4"]).covers("http://b.a/{rest}")
    == (name.ends_with(".a") or name.ends_with(".a4"))
}
