import ./model { Slight, Street, Tenths }
import ./outline { Outline }
import ./sketches { Village }
import ./squares { Plot }
import ./street { block, house }

test "the queue starts with the most disputed ground, and ties keep their order" {
  compared = compare(
    [
      house(:first, 0, 20),
      house(:first, 30, 40),
      house(:first, 50, 60),
      house(:first, 70, 80),
      house(:second, 0, 10),
      house(:second, 10, 20),
      house(:second, 55, 65),
      house(:second, 35, 45),
      house(:second, 79, 89),
    ],
    threshold.usual,
    :first,
  )
  expect compared.queue.map(each => "{each.members} {each.kind.name} {each.disputed}")
    == ["[3, 8] conflict 180", "[1, 7] conflict 100", "[2, 6] conflict 100", "[0, 4, 5] split 0"]
}

test "a sliver with another group changes neither a group's kind nor its disputed ground" {
  buildings = [
    house(:first, 0, 21),
    house(:first, 26, 36),
    house(:second, 0, 10),
    house(:second, 10, 20),
    house(:second, 20, 30),
  ]
  compared = compare(buildings, threshold.usual, :first, sliver: 10)
  expect compared.queue.map(each => "{each.members} {each.kind.name} {each.disputed}")
    == ["[1, 4] conflict 120", "[0, 2, 3] split 10"]
}

fn expect_plots_as_in_model(plots: [Plot], tenths: Tenths, keep: Source, sliver: Slight) {
  buildings = plots.map(plot => {
    block(plot.source, plot.left, plot.bottom, plot.left + plot.width, plot.bottom + plot.depth)
  })

  expect_as_in_model(buildings, squares.street_of(plots), tenths, keep, sliver)
}

fn expect_as_in_model(
  buildings: [Building],
  ground: Street,
  tenths: Tenths,
  keep: Source,
  sliver: Slight,
) {
  least = Threshold.read("{tenths}/10") else panic("it's in range")
  compared = compare(buildings, least, keep, sliver)
  expected = ground.expected_outcome(tenths, keep, sliver)

  expect not compared.pairs.any(
    pair => compared.kept.has(pair.one) and compared.kept.has(pair.other)
  )
  expect compared.kept.map(at => Int(at)) == expected.kept
  expect compared.replaced.map(
    each => "{each.building} {each.successor else panic("no successor")}"
  ) == expected.replaced_by.map(((building, successor)) => "{building} {successor}")

  expect compared.queue.map(each => "{each.members} {each.kind.name} {each.disputed}")
    == expected.queue.map(each => "{each.members} {each.kind} {each.disputed}")

  expect compared.pairs.map(each => "{each.one} {each.other} {each.shared} {each.score}")
    == expected.pairs.map(each => "{each.one} {each.other} {each.shared} {each.score}")
}

type Plots = List<Plot> where it.size <= 8
type PlotArea = Int where 0 <= it <= 18

test "any rectangles are sorted as in the model" (
  plots: Plots,
  tenths: Tenths,
  keep: Source,
  area: PlotArea,
) {
  for sliver in [0, area] { expect_plots_as_in_model(plots, tenths, keep, sliver) }
}

// Cuts a street that's 5 long into houses, with a wall wherever `walls` has a bit set.
fn terrace(source: Source, start: Int, walls: Int) -> List<Plot> {
  var plots = List<Plot>(), left = 0
  for right in 1..=5 {
    if right < 5 and (walls >> (right - 1)) & 1 == 0 { continue }
    plots.push(Plot { source, left: start + left, width: right - left, bottom: 0, depth: 2 })
    left = right
  }

  plots
}

// Random rectangles seldom make ties, splits or rows of duplicates, which are common here.
test "every way of drawing a short terrace twice is sorted as in the model" {
  sliver = each(0, 2, 4)
  for first_walls in 0..16 {
    for second_walls in 0..16 {
      for start in 0..=1 {
        plots = terrace(:first, 0, first_walls) + terrace(:second, start, second_walls)
        for tenths in [3, 5, 8] { expect_plots_as_in_model(plots, tenths, :second, sliver) }
      }
    }
  }
}

test "slanted buildings with courtyards and parts are sorted as in the model" (
  village: Village,
  tenths: Tenths,
  keep: Source,
  area: Slight,
) {
  drawn = village.sketches()
  buildings = drawn.map(sketch => {
    Building {
      source: sketch.source,
      id: "",
      outline: Outline(sketch.polygons()),
      members: [],
      properties: [],
    }
  })

  ground = sketches.street_of(drawn)
  for sliver in [0, area] { expect_as_in_model(buildings, ground, tenths, keep, sliver) }
}
