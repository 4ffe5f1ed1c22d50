// A drawn sign as text, for its address and the shelf. Links that have been sent have to go on
// working, so this format can't change.
//
// It's these bytes in base64, and then an ending that shows that nothing was cut off:
// - the number of strokes, and then across and down for A and for B
// - for each stroke, across and down for its two ends
// - for each stroke, the number of its tint
// - the name
import codec
import ./design { Stroke, Tint }
import ./drawing { Drawing }
import ./drawn { Drawn, Unplayable, has_the_strokes_of }
import ./geometry { Coordinate, Line, Point, line, point }

const ending = ".end"

// How many bytes come before the strokes.
const head_size = 5

pub fn write(sign: Drawn) -> Text {
  codec.base64_with(bytes_of(sign), codec.base64_url_safe) + ending
}

// Two signs have the same key just when their strokes and electrodes are the same.
pub fn key(sign: Drawn) -> Text {
  "drawn:" + codec.base64_with(shape_of(sign), codec.base64_url_safe)
}

// The format at the top of this file.
spec fn spells(bytes: [u8], sign: Drawn) -> Bool {
  strokes = sign.drawing.strokes
  (tints_at, name_at) = (head_size + 4 * strokes.size, head_size + 5 * strokes.size)
  name_at <= bytes.size
    and begins_with_shape(bytes, sign)
    and (every i in 0..strokes.size { Int(bytes[tints_at + i]) == Int(strokes[i].tint) })
    and bytes[name_at..] == sign.name.bytes
}

spec fn begins_with_shape(bytes: [u8], sign: Drawn) -> Bool {
  strokes = sign.drawing.strokes
  head_size + 4 * strokes.size <= bytes.size
    and Int(bytes[0]) == strokes.size
    and has_point(bytes, 1, sign.start)
    and has_point(bytes, 3, sign.end)
    and every i in 0..strokes.size { has_line(bytes, i, strokes[i].line) }
}

spec fn has_line(bytes: [u8], index: Int, line: Line) -> Bool {
  at = head_size + 4 * index
  has_point(bytes, at, line.from) and has_point(bytes, at + 2, line.to)
}

spec fn has_point(bytes: [u8], at: Int, spot: Point) -> Bool {
  0 <= at < bytes.size - 1 and Int(bytes[at]) == spot.x and Int(bytes[at + 1]) == spot.y
}

fn bytes_of(sign: Drawn) -> List<u8> {
  claim spells(result, sign)

  var bytes = shape_of(sign)
  bytes.extend(sign.drawing.strokes.map(it => u8(Int(it.tint))))
  bytes.extend(sign.name)
  bytes
}

fn shape_of(sign: Drawn) -> List<u8> {
  claim begins_with_shape(result, sign) and result.size == head_size + 4 * sign.drawing.strokes.size

  strokes = sign.drawing.strokes
  var bytes: List<u8> = [u8(strokes.size)]
  put_point(edit bytes, sign.start)
  put_point(edit bytes, sign.end)
  for done, stroke in strokes {
    invariant bytes.size == head_size + 4 * done and Int(bytes[0]) == strokes.size

    put_point(edit bytes, stroke.line.from)
    put_point(edit bytes, stroke.line.to)
  }

  bytes
}

fn put_point(edit bytes: List<u8>, spot: Point) {
  bytes.push(u8(spot.x))
  bytes.push(u8(spot.y))
}

// Whether the master can finish the sign is for `sign.of_drawn` to say.
pub fn read(code: Str) -> Drawn {
  body = code.strip_suffix(ending) else fail Unplayable.unreadable
  from_bytes(codec.from_base64_exact(body, codec.base64_url_safe) else fail Unplayable.unreadable)
}

fn from_bytes(bytes: [u8]) -> Drawn {
  claim if succeeds { spells(bytes, result) }
  claim every sign: Drawn {
    if spells(bytes, sign) { succeeds and result == sign }
  }

  count = Int(bytes.first() else fail Unplayable.unreadable)
  (tints_at, name_at) = (head_size + 4 * count, head_size + 5 * count)
  if bytes.size < name_at { fail Unplayable.unreadable }

  var strokes = List<Stroke>()
  for i in 0..count {
    invariant strokes.size == i
    invariant every k in 0..i {
      has_line(bytes, k, strokes[k].line) and Int(bytes[tints_at + k]) == Int(strokes[k].tint)
    }

    at = head_size + 4 * i
    tint = Tint.all.get(Int(bytes[tints_at + i])) else fail Unplayable.unreadable
    strokes.push(Stroke { line: line(point_at(bytes, at), point_at(bytes, at + 2)), tint })
  }

  prove every sign: Drawn {
    if spells(bytes, sign) { strokes == sign.drawing.strokes }
  }

  name = bytes[name_at..].utf8() else fail Unplayable.unreadable
  drawing = Drawing(strokes) catch reason { fail Unplayable.breaks_a_rule(reason) }
  Drawn(name, drawing, point_at(bytes, 1), point_at(bytes, 3))
}

fn point_at(bytes: [u8], at: Int) -> Point {
  x = Coordinate.of(Int(bytes[at])) else fail Unplayable.unreadable
  y = Coordinate.of(Int(bytes[at + 1])) else fail Unplayable.unreadable
  point(x, y)
}

pub proof fn a_code_opens_its_own_sign(sign: Drawn) {
  claim read(write(sign)) returns opened and opened == sign
}

// A code is never repaired: the sign that it opens has just that code.
pub proof fn no_other_code_opens_a_sign(code: Str) {
  claim if read(code) returns sign { write(sign) == code }

  if read(code) returns sign {
    body = code[..code.size - ending.size]
    if codec.from_base64_exact(body, codec.base64_url_safe) is some(bytes) {
      has_one_spelling(sign, bytes, bytes_of(sign))
    }
  }
}

proof fn has_one_spelling(sign: Drawn, a: [u8], b: [u8]) {
  require spells(a, sign) and spells(b, sign)
  claim a == b

  has_one_shape(sign, a, b)
}

proof fn has_one_shape(sign: Drawn, a: [u8], b: [u8]) {
  require begins_with_shape(a, sign) and begins_with_shape(b, sign)

  spec strokes = sign.drawing.strokes
  claim every at in 0..head_size + 4 * strokes.size { a[at] == b[at] }
}

pub proof fn a_code_that_is_cut_short_opens_nothing(sign: Drawn, cut: Str) {
  require write(sign).starts_with(cut) and cut.size < write(sign).size
  claim read(cut) fails :unreadable
}

pub proof fn only_the_same_sign_shares_a_key(a: Drawn, b: Drawn) {
  spec are_the_same =
    a.start == b.start and a.end == b.end and has_the_strokes_of(a, b) and has_the_strokes_of(b, a)
  claim (key(a) == key(b)) == are_the_same

  if are_the_same {
    drawn.same_strokes_come_in_one_order(a, b)
    has_one_shape(a, shape_of(a), shape_of(b))
  }
}
