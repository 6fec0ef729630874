// Buildings for the model that have slanted walls, courtyards and second parts. They stand on the
// same few lots, so that duplicates, splits and shared walls are common.
import json
import ./grid { Point }
import ./layer { Source }
import ./model { Street }
import ./outline { Polygon }
import ./slabs { cut_into_cells, points }

const lot_size = 8

type Column = Int where 0 <= it <= 3
type Lots = Int where 1 <= it <= 2

// How far a shaky hand moved a corner.
type Bit = Int where 0 <= it <= 1
data Shake { x: Bit, y: Bit }

// A `lean_to` shares the back wall, a `shed` stands on the lot behind, and a `well` is in the
// courtyard. An `infill` is nothing but the ground that a courtyard on its lot would leave out.
type Form = plain | lean_to | shed | courtyard | well | infill

pub data Sketch {
  source: Source,
  column: Column,
  row: Bit,
  lots: Lots,
  form: Form,
  shakes: [Shake; 4],
  is_clockwise: Bool,
}

pub fn plain(source: Source, column: Column, lots: Lots) -> Sketch {
  shakes = [Shake { x: 0, y: 0 }; 4]
  Sketch { source, column, row: 0, lots, form: :plain, shakes, is_clockwise: false }
}

// Moves the right wall one unit into the next lot.
pub fn Sketch.widened(self) -> Sketch {
  (still, moved) = (Shake { x: 0, y: 0 }, Shake { x: 1, y: 0 })
  Sketch { ..self, shakes: [still, moved, moved, still] }
}

// What the other volunteer drew over a sketch.
type Tracing = unseen | retraced([Shake; 4]) | by_lot([Shake; 4])
data Site { sketch: Sketch, tracing: Tracing }
pub data Village { sites: List<Site> } where sites.size <= 3

// The first volunteer's come first, as they do in a run.
pub fn Village.sketches(self) -> List<Sketch> {
  @sites.flat_map(site => site.sketches()).sorted_by(sketch => Int(sketch.source))
}

fn Site.sketches(self) -> List<Sketch> {
  source: Source = if @sketch.source is :first { :second } else { :first }
  match @tracing {
    :unseen => [@sketch]
    :retraced(shakes) => [@sketch, Sketch { ..@sketch, source, shakes }]
    :by_lot(shakes) => {
      column = min(@sketch.column, 2)
      left = Sketch { ..@sketch, source, column, lots: 1, shakes }
      [
        Sketch { ..@sketch, column, lots: 2 },
        left,
        Sketch { ..left, column: column + 1, form: :plain },
      ]
    }
  }
}

pub fn Sketch.polygons(self) -> List<Polygon> {
  width = @lots * lot_size
  upright = [(0, 0), (width, 0), (width, lot_size), (0, lot_size)]
  corners = List.filled_by(4, at => (upright[at].0 + @shakes[at].x, upright[at].1 + @shakes[at].y))
  house = Polygon { shell: @ring(corners) }
  yard = @ring([(2, 2), (7, 2), (2, 7)])
  match @form {
    :plain => [house]
    :lean_to => [house, Polygon { shell: @ring([corners[3], corners[2], (3, 13)]) }]
    :shed => [Polygon { shell: @ring([(1, 10), (7, 11), (2, 14)]) }, house]
    :courtyard => [Polygon { ..house, holes: [yard] }]
    :well => [
      Polygon { ..house, holes: [yard] },
      Polygon { shell: @ring([(3, 3), (5, 3), (3, 4)]) },
    ]
    :infill => [Polygon { shell: yard }]
  }
}

fn Sketch.ring(self, corners: [(Int, Int)]) -> List<Point> {
  ring = points(corners.map(((x, y)) => (@column * lot_size + x, @row * lot_size + y)))
  if @is_clockwise { ring.reversed() } else { ring }
}

pub fn Sketch.geometry_json(self) -> Text {
  parts = @polygons().map(polygon => {
    ([polygon.shell] + polygon.holes).map(ring => (ring + [ring[0]]).map(each => [each.x, each.y]))
  })

  if parts.size == 1 {
    return json.object().text("type", "Polygon").put("coordinates", parts[0]).finish()
  }

  json.object().text("type", "MultiPolygon").put("coordinates", parts).finish()
}

data Role { building: Int, is_hole: Bool }

// The tiles come from the slab model, and use none of the program's geometry.
pub fn street_of(sketches: [Sketch]) -> Street {
  var rings = List<List<Point>>(), roles = List<Role>()
  for building, sketch in sketches {
    for polygon in sketch.polygons() {
      for at, ring in [polygon.shell] + polygon.holes {
        rings.push(ring)
        roles.push(Role { building, is_hole: at > 0 })
      }
    }
  }

  var street = Street { sources: sketches.map(sketch => sketch.source), tiles: [] }
  for cell in cut_into_cells(rings) {
    var depths = List.filled(sketches.size, 0)
    for at, role in roles {
      depths[role.building] += if role.is_hole { -cell.depths[at] } else { cell.depths[at] }
    }

    street.cover(street.everyone().filter(building => depths[building] > 0), cell.area)
  }

  street
}
