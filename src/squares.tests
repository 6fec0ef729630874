// A slow model of the whole comparison, for rectangles. It finds each area by counting unit
// squares.
import ./layer { Source }

type Left = Int where 0 <= it <= 9
type Width = Int where 1 <= it <= 6
type Bottom = Int where 0 <= it <= 1
type Depth = Int where 2 <= it <= 3
pub data Plot { source: Source, left: Left, width: Width, bottom: Bottom, depth: Depth }

// A threshold, in tenths.
pub type Tenths = Int where 1 <= it <= 10

pub data Outcome {
  kept: List<Int> = [],
  replaced_by: List<(Int, Int)> = [],
  queue: List<Entry> = [],
}

pub data Entry { members: List<Int>, kind: Text, disputed: Int }

data Street { plots: List<Plot>, tenths: Tenths }

pub fn expected_outcome(plots: [Plot], tenths: Tenths, keep: Source) -> Outcome {
  street = Street { plots, tenths }
  var outcome = Outcome {}
  for at, plot in plots {
    group = street.group_of(at)
    if group.size == 1 {
      outcome.kept.push(at)
    } else if not street.are_duplicates(group) {
      if group[0] == at { outcome.queue.push(street.entry_for(group)) }
    } else if plot.source == keep {
      outcome.kept.push(at)
    } else {
      for other in group.filter(each => street.is_match(at, each)) {
        outcome.replaced_by.push((at, other))
      }
    }
  }

  outcome.queue.sort_by(entry => -entry.disputed)
  outcome
}

fn Street.squares(self, members: [Int]) -> Set<(Int, Int)> {
  var squares = Set<(Int, Int)>()
  for at in members {
    plot = @plots[at]
    for x in 0..plot.width {
      for y in 0..plot.depth { squares.add((plot.left + x, plot.bottom + y)) }
    }
  }

  squares
}

fn Street.in_both(self, a: [Int], b: [Int]) -> Int { @squares(a).intersection(@squares(b)).size }
fn Street.in_either(self, a: [Int], b: [Int]) -> Int { @squares(a + b).size }
fn Street.meets(self, part: Int, whole: Int) -> Bool { part * 10 >= whole * @tenths }
fn Street.everyone(self) -> List<Int> { List.filled_by(@plots.size, at => Int(at)) }

fn Street.group_of(self, start: Int) -> List<Int> {
  var group: List<Int> = [start]
  loop {
    grown = @everyone().filter(at => @in_both([at], group) > 0)
    if grown == group { return group }
    group = grown
  }
}

fn Street.drawn_by(self, source: Source, group: [Int]) -> List<Int> {
  group.filter(at => @plots[at].source == source)
}

fn Street.has_own_overlap(self, group: [Int]) -> Bool {
  Source.all.any(source => {
    own = @drawn_by(source, group)
    own.sum(at => @squares([at]).size) > @squares(own).size
  })
}

fn Street.likes_best(self, a: Int, b: Int) -> Bool {
  @everyone().all(c => {
    c == a
      or c == b
      or @in_both([a], [c]) * @in_either([a], [b]) < @in_both([a], [b]) * @in_either([a], [c])
  })
}

fn Street.is_match(self, a: Int, b: Int) -> Bool {
  @plots[a].source != @plots[b].source
    and @meets(@in_both([a], [b]), @in_either([a], [b]))
    and @likes_best(a, b)
    and @likes_best(b, a)
}

fn Street.are_duplicates(self, group: [Int]) -> Bool {
  not @has_own_overlap(group) and group.all(a => group.any(b => @is_match(a, b)))
}

fn Street.entry_for(self, group: [Int]) -> Entry {
  firsts = @drawn_by(:first, group)
  seconds = @drawn_by(:second, group)
  (whole, pieces) = if firsts.size == 1 { (firsts, seconds) } else { (seconds, firsts) }
  is_split = whole.size == 1
    and pieces.size > 1
    and not @has_own_overlap(group)
    and @meets(@in_both(whole, pieces), @in_either(whole, pieces))
    and pieces.all(piece => @meets(@in_both(whole, [piece]), @squares([piece]).size))
  Entry {
    members: group,
    kind: if is_split { "split" } else { "conflict" },
    disputed: @in_either(firsts, seconds) - @in_both(firsts, seconds),
  }
}
