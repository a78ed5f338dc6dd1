// Gives each address of a site a shape, such as "/calendar/{n}/{n}" or "/shop?color&size".
//
// Each shape is owed a sample of fetches, so a trap mustn't be able to make endless shapes. A site,
// a folder and a page each have room for only so many, and later ones share a catch-all shape.
// A folder has a fixed few of those, one for each way that an address can end. A parameter that's
// new to its page may select something else altogether, so the first few of them get one each.

import ./names { decoded }
import ./requests { Request }

pub type Limit = Size where it >= 1

pub type Shapes {
  limit: Limit,
  known: Set<Text> = Set(),
  // How many of the known shapes are in each area, by the area's name.
  counts: Map<Text, Int> = Map(),
  // For each of the site's own catch-alls, the sections that were kept out of it.
  sections: Map<Text, Set<Text>> = Map(),
  // The names of the parameters in each page's known shapes.
  names: Map<Text, Set<Text>> = Map(),
  // For each full area, the catch-alls of the names that came later, such as "/shop?story&*".
  latecomers: Map<Text, Set<Text>> = Map(),
}

// A part of a site. A folder's name ends in "/**", and a page's is its path's pattern.
data Area { name: Text, room: Int }

pub fn Shapes.new(limit: Limit) -> Shapes { Shapes { limit } }

pub fn Shapes.shape_of(edit self, request: Request) -> Text {
  has_parameters = not request.parameters.is_empty()
  (path, names) = own_shape(request)
  shape = if has_parameters { "{path}?{names.join("&")}" } else { copy path }
  if @known.has(shape) { return shape }

  areas = @areas_around(path, has_parameters)
  if areas.last_where(area => (@counts.get(area.name) else 0) >= area.room) is some(full) {
    if @latecomer(full, path, names) is some(own) { return own }

    shared = match full.name.strip_suffix("/**") {
      none => path
      some("") => @section_of(path)
      some(folder) => catch_all(folder, path[folder.size..])
    }

    return if has_parameters { "{shared}?*" } else { shared }
  }

  for area in areas { @counts.increment(area.name) }
  if has_parameters { @names.get_or_insert(path, Set()).extend(names) }
  @known.add(shape)
  shape
}

// Returns the catch-all for one of the `names` that none of a page's shapes has, if there's room.
// Of several, it's the one that came last, since the others may be a trap's too.
fn Shapes.latecomer(edit self, full: Area, path: Str, names: [Text]) -> Text? {
  usual = try @names.get(path)
  wanted = names.filter(name => not usual.has(name)).map(name => "{path}?{name}&*")
  room = @narrow_room()
  edit given = @latecomers.get_or_insert(full.name, Set())
  for shape in wanted {
    if given.size < room { given.add(shape) }
  }

  given.key_at(try wanted.filter_map(shape => given.position(shape)).max())
}

// Returns the site, the first two folders and the page, from the widest to the narrowest.
fn Shapes.areas_around(self, path: Str, has_parameters: Bool) -> List<Area> {
  var areas: List<Area> = [Area { name: "/**", room: @limit }]
  segments = path.trim_suffix("/").split('/').list()
  if segments.size > 2 {
    areas.push(Area { name: "/{segments[1]}/**", room: @limit.ceil_div(4) })
  }

  narrow_room = @narrow_room()
  if segments.size > 3 {
    areas.push(Area { name: "/{segments[1]}/{segments[2]}/**", room: narrow_room })
  }

  if has_parameters { areas.push(Area { name: path, room: narrow_room }) }
  areas
}

fn Shapes.narrow_room(self) -> Int { @limit.ceil_div(16) }

// Returns the shape of a path on a site that's full. The first few sections that would share a
// catch-all keep their top folder and their pages' names, so a late one is judged by itself.
fn Shapes.section_of(edit self, path: Str) -> Text {
  segments = path.trim_suffix("/").split('/').list()
  top = if segments.size > 2 { "/{segments[1]}" } else { "" }
  (inner, name) = split_name(path[top.size..])
  section = joined(top, inner, name)
  shared = catch_all(if top == "" { "" } else { `/{any}` }, path[top.size..])

  room = @narrow_room()
  edit kept_out = @sections.get_or_insert(shared, Set())
  if kept_out.size < room { kept_out.add(section) }
  if kept_out.has(section) { section } else { shared }
}

// Returns the catch-all for the rest of a path's pattern, after `folder`. It keeps whether there
// are further folders, whether the name is a number, and what kind of ending that has.
fn catch_all(folder: Str, rest: Str) -> Text {
  (inner, name) = split_name(rest)
  (stem, extension) = split_extension(name.trim_suffix("/"))
  ending = if name.ends_with("/") { "/" } else { kind_of(extension.lower_ascii()) }
  joined(folder, inner, "{if stem == `{n}` { stem } else { "*" }}{ending}")
}

// Extensions are sorted into kinds, since a trap can make them up.
table kind_of(extension: Str) -> Str {
  ""     => ""
  ".pdf" => ".pdf"
  ".html" or ".htm" or ".php" or ".asp" or ".aspx" or ".jsp" => `.{page}`
  ".xml" or ".rss" or ".atom" or ".json" or ".ics" => `.{feed}`
  ".doc" or ".docx" or ".odt" or ".rtf" or ".txt" or ".epub" => `.{document}`
  ".xls" or ".xlsx" or ".ods" or ".csv" or ".ppt" or ".pptx" => `.{document}`
  ".jpg" or ".jpeg" or ".png" or ".gif" or ".webp" or ".svg" => `.{media}`
  ".mp3" or ".mp4" or ".ogg" or ".wav" or ".webm" or ".mov" => `.{media}`
  else   => `.{other}`
}

// Returns a pattern's folders, and its last name with any slash that follows.
fn split_name(pattern: Str) -> (Str, Str) {
  slash = pattern.trim_suffix("/").find_last('/') else 0
  (pattern[..slash], pattern[slash + 1..])
}

// Writes any `inner` folders as "**", which takes in the star of a name that follows.
fn joined(folder: Str, inner: Str, name: Str) -> Text {
  if inner == "" { return "{folder}/{name}" }
  if name.starts_with("*") { "{folder}/*{name}" } else { "{folder}/**/{name}" }
}

// Returns the path's pattern and the names that a request's shape has if there's room for it.
pub fn own_shape(request: Request) -> (Text, List<Text>) {
  (path_pattern(request.path, not request.parameters.is_empty()), parameter_names(request))
}

// Returns a shape without its parameters' names. Parameters are learned for each such scope.
pub fn scope_of(shape: Str) -> Str { shape.cut('?').0 }

fn path_pattern(path: Str, has_parameters: Bool) -> Text {
  if path == "/" { return "/" }

  (folders, name) = path.trim_suffix("/").cut_last('/')
  var pattern = folders.split('/').map(word_pattern).join("/")
  pattern.add("/{name_pattern(name else "", has_parameters)}")
  if path.ends_with("/") { pattern.push('/') }
  pattern
}

// Keeps a word, but not a number, a date or an id.
fn word_pattern(word: Str) -> Text {
  bytes = decoded(word)
  if not bytes.any(b => b.is_digit()) { return word }
  if bytes.any(is_part_of_word) { "*" } else { "\{n}" }
}

// A page's name is usually its own, so it's left out. But one word that takes parameters, such as
// "search.php", names a program, whose pages have nothing to do with its neighbors'.
fn name_pattern(name: Str, has_parameters: Bool) -> Text {
  (stem, extension) = split_extension(name)
  if has_parameters and decoded(stem).all(is_part_of_word) { return name }
  if word_pattern(stem) == "\{n}" { "\{n}{extension}" } else { "*{extension}" }
}

// The extension keeps its dot.
fn split_extension(name: Str) -> (Str, Str) {
  dot = name.find_last('.') else return (name, "")
  ending = name[dot + 1..]
  is_extension = ending.size <= 4 and ending.get(0) is some(first) and first.is_letter()
  if is_extension { (name[..dot], name[dot..]) } else { (name, "") }
}

fn parameter_names(request: Request) -> List<Text> {
  var names = request.parameters.map(parameter => word_pattern(parameter.shape_word()))
  names.sort()
  names.dedup()
  names
}

fn is_part_of_word(byte: u8) -> Bool { byte.is_letter() or byte >= 128 }
