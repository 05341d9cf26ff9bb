// Drawings are kept as data, so that the page and a downloaded card can share them.

pub table Color | hex: Literal {
  ink           | "#33261f"
  white         | "#fffdf6"
  cream         | "#f6e7c4"
  tan           | "#e0b374"
  brown         | "#a4693b"
  cocoa         | "#6f4327"
  red           | "#d6483b"
  wine          | "#9c2f35"
  pink          | "#f3a9a4"
  orange        | "#ef8a35"
  gold          | "#e9b130"
  yellow        | "#fbdf6b"
  lime          | "#b5cc5a"
  green         | "#559a55"
  teal          | "#3b9c98"
  sky           | "#b4dcec"
  blue          | "#4a80c4"
  navy          | "#2d4678"
  purple        | "#8d6bb3"
  silver        | "#d3d8dc"
  gray          | "#949aa3"
  slate         | "#4b4f5a"
}

// An SVG path, and how it's painted.
pub data Shape { path: Text, fill: Color? = none, stroke: Color? = Color.ink, width: F64 = 3.0 }

// A drawing is built by adding these together, from the back to the front.
pub type Drawing = List<Shape>

// A colored shape with an ink outline.
pub fn solid(color: Color, path: Str) -> Drawing { [Shape { path, fill: color }] }

// A colored shape with no outline.
pub fn patch(color: Color, path: Str) -> Drawing { [Shape { path, fill: color, stroke: none }] }

pub fn line(path: Str, color: Color = :ink, width: F64 = 2.5) -> Drawing {
  [Shape { path, stroke: color, width }]
}

// A thick colored line with an ink outline.
pub fn rod(color: Color, width: F64, path: Str) -> Drawing {
  line(path, width: width + 5.5) + line(path, color: color, width: width)
}

pub fn dot(x: Int, y: Int, radius: Int = 2, color: Color = :ink) -> Drawing {
  patch(color, circle(x, y, radius))
}

pub fn oval(x: Int, y: Int, across: Int, down: Int) -> Text {
  half = "a{across} {down} 0 1 0"
  "M{x - across} {y}{half} {2 * across} 0{half} {-2 * across} 0z"
}

pub fn circle(x: Int, y: Int, radius: Int) -> Text { oval(x, y, radius, radius) }

pub fn box(x: Int, y: Int, width: Int, height: Int) -> Text {
  "M{x} {y}h{width}v{height}h{-width}z"
}
