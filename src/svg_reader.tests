// Reads a picture back, so that tests can check what a viewer would see.
import vectors { vec2 }
import ./surface { Point }

// An opening tag's name and attributes, and the first text after it.
pub data Tag { source: Text, text: Text }

// Returns the tags that have this name, in the order that they're painted.
pub fn tags(picture: Str, name: Str) -> List<Tag> {
  picture.split_text("<{name} ").list()[1..].map(rest => {
    (source, after) = rest.cut('>')
    (text, _) = (after else "").trim_prefix("<title>").cut('<')
    Tag { source: " {source}", text }
  })
}

pub fn Tag.attribute(self, name: Str) -> Text {
  (_, some(rest)) = @source.cut_text(" {name}=\"") else panic("no {name} in{@source}")
  rest.cut('"').0
}

pub fn to_number(text: Str) -> F64 { text.to_float() else panic("{text} isn't a number") }

pub fn Tag.number(self, name: Str) -> F64 { to_number(@attribute(name)) }

pub fn Tag.points(self) -> List<Point> {
  @attribute("points").split(' ').map(pair => {
    (x, y) = pair.cut(',')
    vec2(to_number(x), to_number(y else ""))
  })
}

pub fn Tag.center(self) -> Point {
  points = @points()
  vec2(points.sum(point => point.x), points.sum(point => point.y)) / F64(points.size)
}

// Returns the color of the swatch that comes just before a label.
pub fn key_color(picture: Str, label: Str) -> Text {
  (before, some(_)) = picture.cut_text(">{label}</text>") else panic("no label says {label}")
  (tags(before, "rect").last() else panic("no swatch comes before {label}")).attribute("fill")
}

// Whether the picture is one svg element in which every tag is closed. A browser shows no other.
pub fn is_well_nested(picture: Str) -> Bool {
  var open = List<Str>()
  for rest in picture.split('<').list()[1..] {
    (source, _) = rest.cut('>')
    if source.strip_prefix("/") is some(name) {
      if open.pop() != name { return false }
    } else if not source.ends_with("/") {
      open.push(source.cut(' ').0)
    }
  }

  open.is_empty() and picture.starts_with("<svg ") and picture.ends_with("</svg>\n")
}
