// Upright rectangles for the model, whose tiles are found by counting unit squares.
import ./fraction { Fraction }
import ./layer { Source }
import ./model { Street }

type Left = Int where 0 <= it <= 9
type Width = Int where 1 <= it <= 6
type Bottom = Int where 0 <= it <= 1
type Depth = Int where 2 <= it <= 3
pub data Plot { source: Source, left: Left, width: Width, bottom: Bottom, depth: Depth }

pub fn street_of(plots: [Plot]) -> Street {
  var squares = Map<(Int, Int), List<Int>>()
  for at, plot in plots {
    for x in 0..plot.width {
      for y in 0..plot.depth {
        squares.get_or_insert((plot.left + x, plot.bottom + y), []).push(at)
      }
    }
  }

  var street = Street { sources: plots.map(plot => plot.source), tiles: [] }
  for _, under in squares { street.cover(under, Fraction.whole(1)) }
  street
}
