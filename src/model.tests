// A slow model of the whole comparison. The map is cut into tiles, each wholly inside or outside
// each building, and an area is found by adding up tiles.
import ./fraction { Fraction }
import ./layer { Source }

// `under` is the positions of the buildings that stand on the tile.
pub data Tile { area: Fraction, under: List<Int> }

// `sources` says who drew each building.
pub data Street { sources: List<Source>, tiles: List<Tile> }

// A threshold, in tenths.
pub type Tenths = Int where 1 <= it <= 10

// The most that a sliver shares. A sketch's lot is 64, so this may be above or below any overlap.
pub type Slight = Int where 0 <= it <= 200

// `kept` includes the `new` buildings.
pub data Outcome {
  new: List<Int> = [],
  kept: List<Int> = [],
  replaced_by: List<(Int, Int)> = [],
  queue: List<Entry> = [],
  pairs: List<Pair> = [],
}

pub data Entry { members: List<Int>, kind: Text, disputed: Fraction }
pub data Pair { one: Int, other: Int, shared: Fraction, score: Fraction, is_match: Bool }

pub fn Street.expected_outcome(self, tenths: Tenths, keep: Source, sliver: Slight) -> Outcome {
  pairs = @pairs(tenths)
  links = pairs.filter(pair => pair.is_match or Fraction.whole(sliver).is_less_than(pair.shared))
  kept = @sorted_by_links(links, tenths, keep).kept
  merged_twice = pairs.filter(pair => kept.has(pair.one) and kept.has(pair.other))
  Outcome { ..@sorted_by_links(links + merged_twice, tenths, keep), pairs }
}

fn Street.sorted_by_links(self, links: [Pair], tenths: Tenths, keep: Source) -> Outcome {
  var outcome = Outcome {}
  for at, source in @sources {
    group = @group_of(at, links)
    if group.size == 1 {
      outcome.new.push(at)
      outcome.kept.push(at)
    } else if not @are_duplicates(group, tenths) {
      if group[0] == at { outcome.queue.push(@entry_for(group, tenths)) }
    } else if source == keep {
      outcome.kept.push(at)
    } else {
      for other in group.filter(each => @is_match(at, each, tenths)) {
        outcome.replaced_by.push((at, other))
      }
    }
  }

  outcome.queue.sort_with((a, b) => b.disputed.is_less_than(a.disputed))
  outcome
}

fn Tile.is_under(self, members: [Int]) -> Bool { members.any(at => @under.has(at)) }

fn Street.area_where(self, is_counted: fn(Tile) -> Bool) -> Fraction {
  var total = Fraction.whole(0)
  for tile in @tiles {
    if is_counted(tile) { total = total.plus(tile.area) }
  }

  total
}

fn Street.in_both(self, a: [Int], b: [Int]) -> Fraction {
  @area_where(tile => tile.is_under(a) and tile.is_under(b))
}

fn Street.score(self, a: [Int], b: [Int]) -> Fraction {
  @in_both(a, b).divided_by(@area_where(tile => tile.is_under(a) or tile.is_under(b)))
}

fn meets(share: Fraction, tenths: Tenths) -> Bool { not share.is_less_than(Fraction(tenths, 10)) }
pub fn Street.everyone(self) -> List<Int> { List.filled_by(@sources.size, at => Int(at)) }

fn Street.pairs(self, tenths: Tenths) -> List<Pair> {
  var pairs = List<Pair>()
  for one in 0..@sources.size {
    for other in one + 1..@sources.size {
      shared = @in_both([one], [other])
      if not shared.is_positive() { continue }
      score = @score([one], [other])
      pairs.push(Pair { one, other, shared, score, is_match: @is_match(one, other, tenths) })
    }
  }

  pairs
}

fn Street.group_of(self, start: Int, links: [Pair]) -> List<Int> {
  var group: List<Int> = [start]
  loop {
    reached = links.filter(pair => group.has(pair.one) or group.has(pair.other))
    grown = @everyone()
      .filter(at => at == start or reached.any(pair => pair.one == at or pair.other == at))
    if grown == group { return group }
    group = grown
  }
}

fn Street.drawn_by(self, source: Source, group: [Int]) -> List<Int> {
  group.filter(at => @sources[at] == source)
}

fn Street.has_own_overlap(self, group: [Int]) -> Bool {
  Source.all.any(source => {
    own = @drawn_by(source, group)
    @tiles.any(tile => own.count(at => tile.under.has(at)) > 1)
  })
}

fn Street.likes_best(self, a: Int, b: Int) -> Bool {
  @everyone().all(c => c == a or c == b or @score([a], [c]).is_less_than(@score([a], [b])))
}

fn Street.is_match(self, a: Int, b: Int, tenths: Tenths) -> Bool {
  @sources[a] != @sources[b]
    and meets(@score([a], [b]), tenths)
    and @likes_best(a, b)
    and @likes_best(b, a)
}

fn Street.are_duplicates(self, group: [Int], tenths: Tenths) -> Bool {
  not @has_own_overlap(group) and group.all(a => group.any(b => @is_match(a, b, tenths)))
}

fn Street.entry_for(self, group: [Int], tenths: Tenths) -> Entry {
  firsts = @drawn_by(:first, group)
  seconds = @drawn_by(:second, group)
  (whole, pieces) = if firsts.size == 1 { (firsts, seconds) } else { (seconds, firsts) }
  is_split = whole.size == 1
    and pieces.size > 1
    and not @has_own_overlap(group)
    and meets(@score(whole, pieces), tenths)
    and pieces.all(piece => {
      meets(@in_both(whole, [piece]).divided_by(@in_both([piece], [piece])), tenths)
    })

  Entry {
    members: group,
    kind: if is_split { "split" } else { "conflict" },
    disputed: @area_where(tile => tile.is_under(firsts) != tile.is_under(seconds)),
  }
}

// Makes one tile of all the ground that has the same buildings on it, to keep the model quick.
pub fn Street.cover(edit self, under: [Int], area: Fraction) {
  if edit @tiles.first_where(tile => tile.under == under) is some(tile) {
    tile.area = tile.area.plus(area)
  } else {
    @tiles.push(Tile { area, under })
  }
}

// What a building's row in the sheet says, if it has one.
pub type Mark = no_row | blank | keep | drop | first | second

// `rank` stands for the text in that cell. It has nothing to do with the queue's order.
pub data Row { mark: Mark, rank: Int = 0 }

// `outcome` is where the buildings end up. `dropped` is those that the reviewer replaced, each with
// what took its place, and `held_back_pairs` is the overlaps that hold groups back.
pub data Reviewed {
  outcome: Outcome,
  words: List<Text>,
  dropped: List<(Int, Int?)> = [],
  settled: List<Entry> = [],
  held_back: Int = 0,
  held_back_pairs: List<(Int, Int)> = [],
}

// Returns the buildings whose rows are faulty. `rows` has an item for each building.
pub fn Street.faulty_rows(self, compared: Outcome, rows: [Row]) -> List<Int> {
  @everyone().filter(at => {
    mark = rows[at].mark
    if mark is :no_row | :blank { return false }
    entry = compared.queue.first_where(each => each.members.has(at)) else return true
    if mark is :keep | :drop { return false }

    said = entry.members.map(member => rows[member].mark)
    if said.has(:first) and said.has(:second) { return true }

    not in_reach_of(at, compared, rows).any(each => {
      @sources[each].name == mark.name and @word_for(each, compared, rows) == "keep"
    })
  })
}

pub fn Street.expected_review(self, compared: Outcome, rows: [Row]) -> Reviewed {
  kept = @reviewed(compared, rows, forbidden: []).outcome.kept
  merged_twice = compared.pairs.filter(pair => kept.has(pair.one) and kept.has(pair.other))
  @reviewed(compared, rows, forbidden: merged_twice)
}

// Settles each group by itself, but holds back any that has a building of a `forbidden` pair.
fn Street.reviewed(self, compared: Outcome, rows: [Row], forbidden: [Pair]) -> Reviewed {
  words = @everyone().map(at => @word_for(at, compared, rows))
  var after = Reviewed { outcome: Outcome { ..compared, queue: [] }, words }
  for entry in compared.queue {
    kept = entry.members.filter(at => words[at] == "keep")
    overlapping = compared.pairs.filter(pair => kept.has(pair.one) and kept.has(pair.other))
      + entry.members.flat_map(at => forbidden.filter(pair => pair.one == at or pair.other == at))
    if entry.members.any(at => words[at] == "") {
      after.outcome.queue.push(entry)
    } else if not overlapping.is_empty() {
      after.outcome.queue.push(entry)
      after.held_back += 1
      for pair in overlapping { after.held_back_pairs.push_unique((pair.one, pair.other)) }
    } else {
      after.settled.push(entry)
      after.outcome.kept.extend(kept)
      for at in entry.members {
        if not kept.has(at) { after.dropped.push((at, @closest_to(at, kept))) }
      }
    }
  }

  after.outcome.kept.sort()
  after
}

// What the new sheet says of a building.
fn Street.word_for(self, at: Int, compared: Outcome, rows: [Row]) -> Text {
  mark = rows[at].mark
  if mark is :no_row { return "" }
  if mark is :keep | :drop { return mark.name }

  said = in_reach_of(at, compared, rows).map(member => rows[member].mark)
  side = said.first_where(each => each is :first | :second) else return ""
  if side.name == @sources[at].name { "keep" } else { "drop" }
}

// Returns the buildings of this one's queued group that have a row with the same rank.
fn in_reach_of(at: Int, compared: Outcome, rows: [Row]) -> List<Int> {
  entry = compared.queue.first_where(each => each.members.has(at)) else return []
  entry.members.filter(each => rows[each].mark is not :no_row and rows[each].rank == rows[at].rank)
}

fn Street.closest_to(self, at: Int, kept: [Int]) -> Int? {
  kept.first_where(one => {
    shared = @in_both([at], [one])
    shared.is_positive() and not kept.any(other => shared.is_less_than(@in_both([at], [other])))
  })
}
