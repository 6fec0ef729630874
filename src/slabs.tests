// A slow model of areas, which has no nudges and no shoelace formula. It cuts the map into upright
// slabs at each corner and crossing, so that the walls cut each slab into trapezoids.
import ./fraction { Fraction }
import ./grid { Point }

// So few places make walls that often touch, or run along each other.
pub type Place = Int where 0 <= it <= 5
pub data Corner { x: Place, y: Place }
pub data Ring { a: Corner, b: Corner, c: Corner, d: Corner?, e: Corner?, f: Corner? }

pub fn Ring.points(self) -> List<Point> {
  var corners: List<Corner> = [@a, @b, @c]
  for extra in [@d, @e, @f] {
    if extra is some(corner) { corners.push(corner) }
  }

  corners.map(corner => Point { x: corner.x, y: corner.y })
}

pub fn points(pairs: [(Int, Int)]) -> List<Point> { pairs.map(((x, y)) => Point { x, y }) }

pub fn rectangle(left: Int, bottom: Int, right: Int, top: Int) -> List<Point> {
  points([(left, bottom), (right, bottom), (right, top), (left, top)])
}

// A trapezoid, and how many times each ring goes around it. A ring that mostly runs clockwise is
// turned around first.
pub data Cell { area: Fraction, depths: List<Int> }

pub fn area_where(cells: [Cell], weight: fn([Int]) -> Int) -> Fraction {
  var total = Fraction.whole(0)
  for cell in cells {
    total = total.plus(cell.area.times(Fraction.whole(weight(cell.depths))))
  }

  total
}

pub fn cut_into_cells(rings: [List<Point>]) -> List<Cell> {
  lines = sloping_lines(rings)
  cuts = find_cuts(lines)
  var cells = List<Cell>()
  for at in 1..cuts.size {
    width = cuts[at].minus(cuts[at - 1])
    middle = cuts[at].plus(cuts[at - 1]).times(Fraction(1, 2))
    var stack = lines.filter(line => line.spans(middle)).map(line => (line.height(middle), line))
    stack.sort_with((a, b) => a.0.is_less_than(b.0))

    var depths = List.filled(rings.size, 0)
    for level in 1..stack.size {
      (floor, line) = stack[level - 1]
      depths[line.ring] += line.direction
      area = stack[level].0.minus(floor).times(width)
      if area.is_positive() { cells.push(Cell { area, depths }) }
    }
  }

  for ring in 0..rings.size {
    if area_where(cells, depths => depths[ring]).is_positive() { continue }
    for edit cell in cells { cell.depths[ring] *= -1 }
  }

  cells
}

data Line { ring: Int, direction: Int, left: Point, right: Point }

fn Line.slope(self) -> Fraction { Fraction(@right.y - @left.y, @right.x - @left.x) }

fn Line.height(self, x: Fraction) -> Fraction {
  x.minus(Fraction.whole(@left.x)).times(@slope()).plus(Fraction.whole(@left.y))
}

fn Line.spans(self, x: Fraction) -> Bool {
  Fraction.whole(@left.x).is_less_than(x) and x.is_less_than(Fraction.whole(@right.x))
}

fn sloping_lines(rings: [List<Point>]) -> List<Line> {
  var lines = List<Line>()
  for ring, corners in rings {
    for at, start in corners {
      end = corners[(at + 1) % corners.size]
      if start.x < end.x {
        lines.push(Line { ring, direction: 1, left: start, right: end })
      }

      if end.x < start.x {
        lines.push(Line { ring, direction: -1, left: end, right: start })
      }
    }
  }

  lines
}

fn find_cuts(lines: [Line]) -> List<Fraction> {
  zero = Fraction.whole(0)
  var cuts = List<Fraction>()
  for line in lines {
    cuts.push(Fraction.whole(line.left.x))
    cuts.push(Fraction.whole(line.right.x))
    for other in lines {
      gain = line.slope().minus(other.slope())
      if not gain.is_positive() { continue }
      x = other.height(zero).minus(line.height(zero)).divided_by(gain)
      if line.spans(x) and other.spans(x) { cuts.push(x) }
    }
  }

  cuts.sort_with((a, b) => a.is_less_than(b))
  cuts.dedup()
  cuts
}
