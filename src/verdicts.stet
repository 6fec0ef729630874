// Checks a sheet's rows against the comparison, and works out the verdict on each building.
import ./fates { Sorting }
import ./grid { Coordinate }
import ./layer { Building, Source }
import ./settlement { Verdict }
import ./sheet { BadSheet, Fault, Row, Sheet }

// What a row says: nothing, a verdict on its own building, or whose drawing of its group is right.
type Decision = blank | own(Verdict) | side(Source)

table parse_decision(lower_case: Str) -> Decision? {
  ""       => :blank
  "keep"   => :own(:keep)
  "drop"   => :own(:drop)
  "first"  => :side(:first)
  "second" => :side(:second)
  else     => none
}

// A row as it was understood. `building` is a position in the list that was compared.
data Entry { row: Row, building: Size?, decision: Decision? }

// The volunteers that rows have chosen for each queued group.
type Sides = Set<(Size, Source)>

// A volunteer, for the rows of one group that have one rank. Groups may have joined since the sheet
// was written, so only its ranks show which buildings the reviewer judged together.
data Choice { group: Size, rank: Text, source: Source }

// `verdicts` is just what the sheet says, and no row of it is broken.
pub spec fn are_given_by(
  filled: Sheet,
  buildings: [Building],
  sorting: Sorting,
  verdicts: [Verdict?],
) -> Bool {
  opaque
  filled.faults.is_empty()
    and list_entries(filled.rows, buildings) returns _
    and follows(list_entries(filled.rows, buildings), buildings, sorting, verdicts)
}

// A row of the sheet chooses this volunteer, beside the building at this position.
pub spec fn chooses(filled: Sheet, buildings: [Building], at: Size, source: Source) -> Bool {
  opaque
  list_entries(filled.rows, buildings) returns _
    and any entry in list_entries(filled.rows, buildings) {
      entry.building == at and entry.decision == :side(source)
    }
}

// Wherever the sheet chooses a volunteer, a building of theirs in that group is to be kept.
pub spec fn keep_the_chosen(
  filled: Sheet,
  buildings: [Building],
  groups: [Size],
  verdicts: [Verdict?],
) -> Bool {
  opaque
  every at: Size {
    every source: Source {
      if chooses(filled, buildings, at, source) {
        any kept, building in buildings {
          building.source == source
            and groups.get(kept) == groups.get(at)
            and verdicts.get(kept) is some(some(:keep))
        }
      }
    }
  }
}

// Each row is obeyed, and a building with no row is undecided.
spec fn follows(
  entries: [Entry],
  buildings: [Building],
  sorting: Sorting,
  verdicts: [Verdict?],
) -> Bool {
  (every entry in entries { is_obeyed(entry, entries, buildings, sorting, verdicts) })
    and every at, verdict in verdicts {
      if verdict is not none {
        any entry in entries { entry.building == at }
      }
    }
}

// A row that doesn't say keep or drop follows the volunteer chosen for its group and rank, if any.
spec fn is_obeyed(
  entry: Entry,
  entries: [Entry],
  buildings: [Building],
  sorting: Sorting,
  verdicts: [Verdict?],
) -> Bool {
  (some(at), some(decision)) = (entry.building, entry.decision) else return false
  if at >= min(buildings.size, min(verdicts.size, sorting.groups.size)) { return false }
  if decision is :own(verdict) { return verdicts[at] == verdict }

  if is_reached(entry, entries, sorting, :first) {
    verdicts[at] == if buildings[at].source is :first { Verdict.keep } else { Verdict.drop }
  } else if is_reached(entry, entries, sorting, :second) {
    verdicts[at] == if buildings[at].source is :second { Verdict.keep } else { Verdict.drop }
  } else {
    verdicts[at] is none
  }
}

// A row that chooses this volunteer reaches the entry.
spec fn is_reached(entry: Entry, entries: [Entry], sorting: Sorting, source: Source) -> Bool {
  any chooser in entries {
    chooser.decision == :side(source) and reaches(chooser, entry, sorting)
  }
}

// The rows are in one queued group, and have the same rank on the sheet.
spec fn reaches(chooser: Entry, entry: Entry, sorting: Sorting) -> Bool {
  (some(from), some(at)) = (chooser.building, entry.building) else return false
  sorting.fates.get(from) == :queued
    and sorting.groups.get(from) == sorting.groups.get(at)
    and chooser.row.rank == entry.row.rank
}

spec fn is_chosen(entries: [Entry], sorting: Sorting, group: Size, source: Source) -> Bool {
  any entry in entries {
    entry.decision == :side(source)
      and entry.building is some(at)
      and sorting.groups.get(at) == group
      and sorting.fates.get(at) == :queued
  }
}

// Among the rows of the choice's group and rank, one of that volunteer's doesn't say drop.
spec fn would_keep_one(
  choice: Choice,
  entries: [Entry],
  buildings: [Building],
  groups: [Size],
) -> Bool {
  any entry in entries {
    entry.building is some(at)
      and at < buildings.size
      and buildings[at].source == choice.source
      and groups.get(at) == choice.group
      and entry.row.rank == choice.rank
      and entry.decision != :own(:drop)
  }
}

// Returns an item for each building. Fails with every fault in the sheet, if it has any.
pub fn from_sheet(filled: Sheet, buildings: [Building], sorting: Sorting) -> List<Verdict?> {
  claim if succeeds { result.size == buildings.size }
  claim if succeeds { are_given_by(filled, buildings, sorting, result) }
  claim if succeeds { keep_the_chosen(filled, buildings, sorting.groups, result) }

  entries = list_entries(filled.rows, buildings)
  sides = list_sides(entries, sorting)
  faults = filled.faults + list_faults(entries, buildings, sorting, sides)
  if not faults.is_empty() {
    fail BadSheet { faults: faults.sorted_by(fault => fault.row) }
  }

  list_verdicts(entries, buildings, sorting)
}

fn list_verdicts(entries: [Entry], buildings: [Building], sorting: Sorting) -> List<Verdict?> {
  proved require every entry in entries {
    entry.decision is not none
      and entry.building is some(at)
      and entries.count(each => each.building == at) == 1
  }

  claim result.size == buildings.size and follows(entries, buildings, sorting, result)

  choices = list_choices(entries, sorting)
  var verdicts = List<Verdict?>.filled(buildings.size, none)
  for done, entry in entries {
    invariant every earlier in entries[..done] {
      is_obeyed(earlier, entries, buildings, sorting, verdicts)
    }

    invariant every at, verdict in verdicts {
      if verdict is not none {
        any earlier in entries { earlier.building == at }
      }
    }

    at = entry.building else panic("an unknown building is a fault")
    verdicts[at] = verdict_on(entry, buildings[at].source, sorting.groups[at], choices)
  }

  verdicts
}

fn list_entries(rows: [Row], buildings: [Building]) -> List<Entry> {
  claim result.size == rows.size
  claim every number, entry in result {
    entry.row == rows[number]
      and entry.decision == parse_decision(rows[number].decision.lower_ascii())
      and if entry.building is some(at) { buildings[at].name() == rows[number].building }
  }

  var positions = Map<Text, Size>()
  for at, building in buildings {
    invariant every name, earlier in positions {
      earlier < at and buildings[earlier].name() == name
    }

    positions[building.name()] = at
  }

  rows.map(row => {
    decision = parse_decision(row.decision.lower_ascii())
    Entry { row, building: positions.get(row.building), decision }
  })
}

fn list_sides(entries: [Entry], sorting: Sorting) -> Sides {
  claim every group: Size {
    every source: Source {
      result.has((group, source)) == is_chosen(entries, sorting, group, source)
    }
  }

  var sides = Sides()
  for entry in entries {
    (some(at), some(:side(source))) = (entry.building, entry.decision) else continue
    if sorting.fates[at] is :queued { sides.add((sorting.groups[at], source)) }
  }

  sides
}

fn has_both(sides: Sides, group: Size) -> Bool {
  sides.has((group, :first)) and sides.has((group, :second))
}

fn list_choices(entries: [Entry], sorting: Sorting) -> Set<Choice> {
  claim every entry in entries {
    every source: Source {
      if entry.building is some(at) and sorting.groups.get(at) is some(group) {
        result.has(entry.choice(group, source)) == is_reached(entry, entries, sorting, source)
      }
    }
  }

  var choices = Set<Choice>()
  for entry in entries {
    (some(at), some(:side(source))) = (entry.building, entry.decision) else continue
    if sorting.fates[at] is :queued { choices.add(entry.choice(sorting.groups[at], source)) }
  }

  choices
}

// Returns the choices that would keep a building, whether or not any row makes them.
fn list_sound_choices(entries: [Entry], buildings: [Building], groups: [Size]) -> Set<Choice> {
  claim every choice in result { would_keep_one(choice, entries, buildings, groups) }

  var choices = Set<Choice>()
  for entry in entries {
    at = entry.building else continue
    if entry.decision != :own(:drop) { choices.add(entry.choice(groups[at], buildings[at].source)) }
  }

  choices
}

fn Entry.choice(self, group: Size, source: Source) -> Choice {
  Choice { group, rank: @row.rank, source }
}

fn verdict_on(entry: Entry, source: Source, group: Size, choices: Set<Choice>) -> Verdict? {
  if entry.decision is some(:own(verdict)) { return verdict }

  chosen = try Source.all.first_where(each => choices.has(entry.choice(group, each)))
  if source == chosen { :keep } else { :drop }
}

fn list_faults(
  entries: [Entry],
  buildings: [Building],
  sorting: Sorting,
  sides: Sides,
) -> List<Fault> {
  claim if result.is_empty() {
    every entry in entries {
      entry.decision is not none
        and entry.building is some(at)
        and entries.count(each => each.building == at) == 1
        and if entry.decision is some(:side(_)) {
          at < sorting.groups.size and not has_both(sides, sorting.groups[at])
        }
    }
  }

  claim if result.is_empty() {
    every entry in entries {
      if entry.building is some(at) and entry.decision is some(:side(source)) {
        choice = entry.choice(sorting.groups[at], source)
        sorting.fates.get(at) == :queued
          and would_keep_one(choice, entries, buildings, sorting.groups)
      }
    }
  }

  var times_listed = List.filled(buildings.size, 0)
  for entry in entries {
    if entry.building is some(at) { times_listed[at] += 1 }
  }

  prove every entry in entries {
    if entry.building is some(at) and at < times_listed.size {
      1 <= entries.count(each => each.building == at) <= times_listed[at]
    }
  }

  sound_choices = list_sound_choices(entries, buildings, sorting.groups)
  entries.flat_map(entry => entry.faults(buildings, sorting, sides, sound_choices, times_listed))
}

fn Entry.faults(
  self,
  buildings: [Building],
  sorting: Sorting,
  sides: Sides,
  sound_choices: Set<Choice>,
  times_listed: [Int],
) -> List<Fault> {
  claim if result.is_empty() {
    @decision is not none
      and @building is some(at)
      and at < times_listed.size
      and times_listed[at] <= 1
      and if @decision is some(:side(_)) {
        at < sorting.groups.size and not has_both(sides, sorting.groups[at])
      }
  }

  claim if result.is_empty() and @building is some(at) and @decision is some(:side(source)) {
    sorting.fates.get(at) == :queued
      and sorting.groups.get(at) is some(group)
      and sound_choices.has(@choice(group, source))
  }

  var faults = List<Fault>()
  if @decision is none {
    faults.push(@fault("the decision \"{@row.decision}\" isn't keep, drop, first or second"))
  }

  at = @building else return faults + [@fault("the building is in neither file")]
  if times_listed[at] > 1 { faults.push(@fault("the building is listed more than once")) }
  if @decision != :blank and sorting.fates[at] is not :queued {
    faults.push(@fault("the building isn't queued, so it can't have a decision"))
  } else if @decision is some(:side(source)) {
    group = sorting.groups[at]
    if has_both(sides, group) {
      faults.push(@fault("the building's group has both first and second"))
    } else if not sound_choices.has(@choice(group, source)) {
      reason = "the decision would keep none of the {source.name} volunteer's buildings, "
        + "since those with this group and rank say drop, or there are none"
      faults.push(@fault(reason))
    }
  }

  corner = buildings[at].outline.first_corner
  if not (is_empty_or(@row.x, corner.x) and is_empty_or(@row.y, corner.y)) {
    faults.push(@fault("x and y don't fit the building, which starts at {corner.x},{corner.y}"))
  }

  faults
}

fn Entry.fault(self, reason: Str) -> Fault {
  Fault { row: @row.number, subject: @row.building, reason }
}

type Whole = Decimal(0)

// A spreadsheet may save 50000000000 as 5.00E+10. Nothing is rounded in reading it.
fn is_empty_or(cell: Str, coordinate: Coordinate) -> Bool {
  cell.is_empty() or Whole.read(cell)?.units == coordinate
}
