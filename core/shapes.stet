// Gives each address of a site a shape, such as "/calendar/{n}/{n}" or "/shop?color&size".
//
// Each shape is owed a sample of fetches, so a trap mustn't be able to make endless shapes. A site,
// a folder and a page each have room for only so many, and later ones share a catch-all shape.

import ./address { Request }

pub type Limit = Size where it >= 1

pub type Shapes {
  limit: Limit,
  known: Set<Text> = Set(),
  // How many of the known shapes are in each area, by the area's name.
  counts: Map<Text, Int> = Map(),
}

// A part of a site, which is named as its catch-all shape begins.
data Area { name: Text, room: Int }

pub fn Shapes.new(limit: Limit) -> Shapes { Shapes { limit } }

pub fn Shapes.shape_of(edit self, request: Request) -> Text {
  has_parameters = not request.parameters.is_empty()
  path = path_pattern(request.path, has_parameters)
  shape = if has_parameters { "{path}?{parameter_names(request)}" } else { copy path }
  if @known.has(shape) { return shape }

  areas = @areas_around(path, has_parameters)
  if areas.last_where(area => (@counts.get(area.name) else 0) >= area.room) is some(full) {
    return if has_parameters { "{full.name}?*" } else { full.name }
  }

  for area in areas { @counts.increment(area.name) }
  @known.add(shape)
  shape
}

// Returns the site, the first two folders and the page, from the widest to the narrowest.
fn Shapes.areas_around(self, path: Str, has_parameters: Bool) -> List<Area> {
  var areas: List<Area> = [Area { name: "/**", room: @limit }]
  segments = path.trim_suffix("/").split('/').list()
  if segments.size > 2 {
    areas.push(Area { name: "/{segments[1]}/**", room: @limit.ceil_div(4) })
  }

  narrow_room = @limit.ceil_div(16)
  if segments.size > 3 {
    areas.push(Area { name: "/{segments[1]}/{segments[2]}/**", room: narrow_room })
  }

  if has_parameters { areas.push(Area { name: path, room: narrow_room }) }
  areas
}

// Returns a shape without its parameters' names.
pub fn path_of(shape: Str) -> Str { shape.cut('?').0 }

fn path_pattern(path: Str, has_parameters: Bool) -> Text {
  if path == "/" { return "/" }

  (folders, name) = path.trim_suffix("/").cut_last('/')
  var pattern = folders.split('/').map(word_pattern).join("/")
  pattern.add("/{name_pattern(name else "", has_parameters)}")
  if path.ends_with("/") { pattern.push('/') }
  pattern
}

// Keeps a word, but not a number, a date or an id.
fn word_pattern(word: Str) -> Text {
  bytes = decoded(word)
  if not bytes.any(b => b.is_digit()) { return word }
  if bytes.any(is_part_of_word) { "*" } else { "\{n}" }
}

// A page's name is usually its own, so it's left out. But one word that takes parameters, such as
// "search.php", names a program, whose pages have nothing to do with its neighbors'.
fn name_pattern(name: Str, has_parameters: Bool) -> Text {
  (stem, extension) = split_extension(name)
  if has_parameters and decoded(stem).all(is_part_of_word) { return name }
  if word_pattern(stem) == "\{n}" { "\{n}{extension}" } else { "*{extension}" }
}

// The extension keeps its dot.
fn split_extension(name: Str) -> (Str, Str) {
  dot = name.find_last('.') else return (name, "")
  ending = name[dot + 1..]
  is_extension = ending.size <= 4 and ending.get(0) is some(first) and first.is_letter()
  if is_extension { (name[..dot], name[dot..]) } else { (name, "") }
}

fn parameter_names(request: Request) -> Text {
  var names = request.parameters.map(parameter => word_pattern(parameter.name))
  names.sort()
  names.dedup()
  names.join("&")
}

// The digits in an escape such as %C3%A9 aren't a number. A query may have a "%" that isn't one.
fn decoded(word: Str) -> List<u8> { word.bytes.percent_decode() else copy word.bytes }

fn is_part_of_word(byte: u8) -> Bool { byte.is_letter() or byte >= 128 }
