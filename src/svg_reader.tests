// Reads a picture back, so that tests can check what a viewer would see.
import vectors { vec2 }
import ./svg { Point }

// An opening tag's name and attributes, and the first text after it.
pub data Tag { source: Text, text: Text }

// Returns the tags that have this name, in the order that they're painted.
pub fn tags(picture: Str, name: Str) -> List<Tag> {
  picture.split_text("<{name} ").list()[1..].map(rest => {
    (source, after) = rest.cut('>')
    (text, _) = (after else "").trim_prefix("<title>").cut('<')
    Tag { source: " {source}", text }
  })
}

pub fn Tag.attribute(self, name: Str) -> Text {
  (_, some(rest)) = @source.cut_text(" {name}=\"") else panic("no {name} in{@source}")
  rest.cut('"').0
}

fn to_number(text: Str) -> F64 { text.to_float() else panic("{text} isn't a number") }

pub fn Tag.number(self, name: Str) -> F64 { to_number(@attribute(name)) }

pub fn Tag.points(self) -> List<Point> {
  @attribute("points").split(' ').map(pair => {
    (x, y) = pair.cut(',')
    vec2(to_number(x), to_number(y else ""))
  })
}

pub fn Tag.center(self) -> Point {
  points = @points()
  vec2(points.sum(point => point.x), points.sum(point => point.y)) / F64(points.size)
}

// Returns the color of the swatch that comes just before a label.
pub fn key_color(picture: Str, label: Str) -> Text {
  (before, some(_)) = picture.cut_text(">{label}</text>") else panic("no label says {label}")
  (tags(before, "rect").last() else panic("no swatch comes before {label}")).attribute("fill")
}
