// A drawn sign as text, for its address and the shelf. Links that have been sent have to go on
// working, so this format can't change.
//
// It's these bytes in base64, and then an ending that shows that nothing was cut off:
// - the number of strokes, and then across and down for A and for B
// - for each stroke, across and down for its two ends
// - for each stroke, the number of its tint
// - the name
import codec
import ./design { Stroke, Tint }
import ./drawing { Drawing }
import ./drawn { Drawn, Unplayable }
import ./geometry { Coordinate, Point, line, point }

const ending = ".end"

// How many bytes come before the strokes.
const head_size = 5

pub fn write(sign: Drawn) -> Text {
  codec.base64_with(bytes_of(sign), codec.base64_url_safe) + ending
}

// Two signs have the same key just when their strokes and electrodes are the same.
pub fn key(sign: Drawn) -> Text {
  "drawn:" + codec.base64_with(shape_of(sign), codec.base64_url_safe)
}

fn bytes_of(sign: Drawn) -> List<u8> {
  var bytes = shape_of(sign)
  bytes.extend(sign.drawing.strokes.map(it => u8(Int(it.tint))))
  bytes.extend(sign.name)
  bytes
}

fn shape_of(sign: Drawn) -> List<u8> {
  strokes = sign.drawing.strokes
  var bytes: List<u8> = [u8(strokes.size)]
  put_point(edit bytes, sign.start)
  put_point(edit bytes, sign.end)
  for stroke in strokes {
    put_point(edit bytes, stroke.line.from)
    put_point(edit bytes, stroke.line.to)
  }

  bytes
}

fn put_point(edit bytes: List<u8>, spot: Point) {
  bytes.push(u8(spot.x))
  bytes.push(u8(spot.y))
}

// Whether the master can finish the sign is for `sign.of_drawn` to say.
pub fn read(code: Str) -> Drawn {
  body = code.strip_suffix(ending) else fail Unplayable.unreadable
  from_bytes(codec.from_base64_exact(body, codec.base64_url_safe) else fail Unplayable.unreadable)
}

fn from_bytes(bytes: [u8]) -> Drawn {
  count = Int(bytes.first() else fail Unplayable.unreadable)
  (tints_at, name_at) = (head_size + 4 * count, head_size + 5 * count)
  if bytes.size < name_at { fail Unplayable.unreadable }

  var strokes = List<Stroke>()
  for i in 0..count {
    at = head_size + 4 * i
    tint = Tint.all.get(Int(bytes[tints_at + i])) else fail Unplayable.unreadable
    strokes.push(Stroke { line: line(point_at(bytes, at), point_at(bytes, at + 2)), tint })
  }

  name = bytes[name_at..].utf8() else fail Unplayable.unreadable
  drawing = Drawing(strokes) catch flaw { fail Unplayable.breaks_a_rule(flaw) }
  Drawn(name, drawing, point_at(bytes, 1), point_at(bytes, 3))
}

fn point_at(bytes: [u8], at: Int) -> Point {
  x = Coordinate.of(Int(bytes[at])) else fail Unplayable.unreadable
  y = Coordinate.of(Int(bytes[at + 1])) else fail Unplayable.unreadable
  point(x, y)
}
