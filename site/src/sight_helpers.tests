// Works out from the outlines which organs are left in sight, once all of them have been painted.
import ./blends { Edge }
import ./bloom { outline }
import ./drawing { Part }
import ./flower { Flower }
import ./signals { Organ }

pub fn numbers_in(text: Str) -> List<F64> {
  var spaced = ""
  for c in text.bytes {
    if c == '-' {
      spaced.add(" -")
    } else if c.is_digit() or c == '.' {
      spaced.push(c)
    } else {
      spaced.add(" ")
    }
  }

  spaced.split(' ')
    .filter(it => not it.is_empty())
    .map(it => it.to_float() else panic("it's a number"))
}

// The corners and control points of an outline, leaving out its veins.
pub fn points_of(path: Str) -> List<(F64, F64)> {
  numbers_in(path.cut('Z').0).chunks(2).map(pair => (pair[0], pair[1]))
}

// An outline as a polygon, with each curve cut into short sides.
fn corners_of(path: Str) -> List<(F64, F64)> {
  var corners = List<(F64, F64)>()
  for command in path.cut('Z').0.replace("C", "|C").replace("L", "|L").split('|') {
    points = points_of(command)
    if not command.starts_with("C") {
      corners += points
      continue
    }

    for curve in points.chunks(3) {
      start = corners[corners.size - 1]
      for step in 1..=12 {
        corners.push(along([start, curve[0], curve[1], curve[2]], step))
      }
    }
  }

  corners
}

// The point that's so many twelfths of the way along a cubic Bézier curve.
fn along(curve: [(F64, F64)], twelfths: Int) -> (F64, F64) {
  t = F64(twelfths) / 12.0
  s = 1.0 - t
  var x = 0.0, y = 0.0
  for at, weight in [s * s * s, 3.0 * s * s * t, 3.0 * s * t * t, t * t * t] {
    x += weight * curve[at].0
    y += weight * curve[at].1
  }

  (x, y)
}

// An organ's filled shape, as a row for each unit of its height. A row lists where the outline
// crosses it, from left to right.
fn rows_of(organ: Organ, edge: Edge) -> List<List<F64>> {
  corners = corners_of(outline(organ, edge))
  List.filled_by(110, row => {
    y = -(F64(row) + 0.5)
    var crossings = List<F64>()
    for at, (x0, y0) in corners {
      (x1, y1) = corners[(at + 1) % corners.size]
      if (y0 < y) != (y1 < y) { crossings.push(x0 + (x1 - x0) * (y - y0) / (y1 - y0)) }
    }

    crossings.sorted()
  })
}

// An organ as it lies in the picture. `across` and `up` are its scales.
data Painted { organ: Organ, sin: F64, cos: F64, across: F64, up: F64 }

fn painted(part: Part) -> Painted {
  turn = part.angle.floor_mod(360.0).to_radians()
  Painted {
    organ: part.organ,
    sin: turn.sin(),
    cos: turn.cos(),
    across: part.width / 100.0,
    up: part.length / 100.0,
  }
}

fn Painted.covers(self, rows: [List<F64>], x: F64, y: F64) -> Bool {
  height = (x * @sin - y * @cos) / @up
  if height < 0.0 or height >= F64(rows.size) { return false }
  side = (x * @cos + y * @sin) / @across
  rows[height.to_int_clamped(0, rows.size - 1)].count(crossing => crossing < side) % 2 == 1
}

// How much of an organ has to be left uncovered, in a picture that's 200 across.
const least_area = 4.0

// `shapes` has each organ's rows, and `later` is whatever is painted over this one.
fn Painted.peeks_out(self, later: [Painted], shapes: [List<List<F64>>]) -> Bool {
  var area = 0.0
  for row, crossings in reverse shapes[Int(@organ)] {
    for span in crossings.chunks(2) {
      var side = span[0] + 0.5
      while side < span[1] {
        (right, ahead) = (side * @across, (F64(row) + 0.5) * @up)
        (x, y) = (right * @cos + ahead * @sin, right * @sin - ahead * @cos)
        if not later.any(it => it.covers(shapes[Int(it.organ)], x, y)) { area += @across * @up }
        if area >= least_area { return true }
        side += 1.0
      }
    }
  }

  false
}

// Counts the organs that a player could point to, and words them as a diagram would.
pub fn organs_in_sight(flower: Flower, edge: Edge, quirk: Int) -> List<Text> {
  shapes = Organ.all.map(organ => rows_of(organ, edge))
  layers = drawing.layers(flower, quirk)
  stack = layers.flat_map(layer => layer.parts.map(painted))
  var found = List<Text>(), at = 0
  for layer in layers {
    var count = 0
    for _ in layer.parts {
      if stack[at].peeks_out(stack[at + 1..], shapes) { count += 1 }
      at += 1
    }

    found.push("{count} {layer.parts[0].organ.noun}")
  }

  found
}
