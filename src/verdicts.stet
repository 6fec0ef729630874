// Checks a sheet's rows against the comparison, and works out the verdict on each building.
import ./comparison
import ./fates { Fate, Sorting }
import ./grid { Coordinate }
import ./layer { Building, Source }
import ./settlement { Settlement, Verdict }
import ./sheet { BadSheet, Fault, Row, Sheet }

// What a row says: nothing, a verdict on its own building, or whose drawing of its group is right.
type Decision = blank | own(Verdict) | side(Source)

table parse_decision(lower_case: Str) -> Decision? {
  ""       => :blank
  "keep"   => :own(:keep)
  "drop"   => :own(:drop)
  "first"  => :side(:first)
  "second" => :side(:second)
  else     => none
}

// A row as it was understood. `building` is a position in the list that was compared.
data Entry { row: Row, building: Size?, decision: Decision? }

// A volunteer whom the reviewer chose, for the rows of one group that have one rank. Groups may
// have joined since the sheet was written, so only its ranks show which buildings were judged
// together.
data Choice { group: Size, rank: Text, source: Source }

// `verdicts` is just what the sheet says, and no row of it is broken.
pub spec fn are_given_by(
  filled: Sheet,
  buildings: [Building],
  sorting: Sorting,
  verdicts: [Verdict?],
) -> Bool {
  opaque
  filled.faults.is_empty()
    and list_entries(filled.rows, buildings) returns _
    and follows(list_entries(filled.rows, buildings), buildings, sorting, verdicts)
}

// A row of the sheet chooses this volunteer, beside the building at this position.
pub spec fn chooses(filled: Sheet, buildings: [Building], at: Size, source: Source) -> Bool {
  opaque
  list_entries(filled.rows, buildings) returns _
    and any entry in list_entries(filled.rows, buildings) {
      entry.building == at and entry.decision == :side(source)
    }
}

// Wherever the sheet chooses a volunteer, a building of theirs in that group is to be kept.
pub spec fn keep_the_chosen(
  filled: Sheet,
  buildings: [Building],
  groups: [Size],
  verdicts: [Verdict?],
) -> Bool {
  opaque
  every at: Size {
    every source: Source {
      if chooses(filled, buildings, at, source) {
        any kept, building in buildings {
          building.source == source
            and groups.get(kept) == groups.get(at)
            and verdicts.get(kept) is some(some(:keep))
        }
      }
    }
  }
}

// Wherever the sheet chooses a volunteer in a settled group, a building of theirs in that group is
// merged.
pub spec fn merges_the_chosen(filled: Sheet, buildings: [Building], outcome: Settlement) -> Bool {
  opaque
  every group in outcome.settled {
    every member in group.members {
      every source: Source {
        if chooses(filled, buildings, member, source) {
          any at, building in buildings {
            building.source == source and group.members.has(at) and outcome.kept.has(at)
          }
        }
      }
    }
  }
}

// Each choice keeps a building of its own group, and a group is settled whole.
pub proof fn chosen_are_merged(
  filled: Sheet,
  buildings: [Building],
  groups: [Size],
  verdicts: [Verdict?],
  outcome: Settlement,
) {
  about keep_the_chosen(filled, buildings, groups, verdicts),
    merges_the_chosen(filled, buildings, outcome)

  require keep_the_chosen(filled, buildings, groups, verdicts)
  require every group in outcome.settled { comparison.is_whole_group(groups, group.members) }
  require every group in outcome.settled {
    every at, verdict in verdicts {
      if group.members.has(at) and verdict == :keep { outcome.kept.has(at) }
    }
  }

  claim merges_the_chosen(filled, buildings, outcome)
}

// Each row is obeyed, and a building with no row is undecided.
spec fn follows(
  entries: [Entry],
  buildings: [Building],
  sorting: Sorting,
  verdicts: [Verdict?],
) -> Bool {
  (every entry in entries { is_obeyed(entry, entries, buildings, sorting, verdicts) })
    and every at, verdict in verdicts {
      if verdict is not none {
        any entry in entries { entry.building == at }
      }
    }
}

// A row that doesn't say keep or drop follows the volunteer chosen for its group and rank, if any.
spec fn is_obeyed(
  entry: Entry,
  entries: [Entry],
  buildings: [Building],
  sorting: Sorting,
  verdicts: [Verdict?],
) -> Bool {
  (some(at), some(decision)) = (entry.building, entry.decision) else return false
  if at >= min(buildings.size, min(verdicts.size, sorting.groups.size)) { return false }
  if decision is :own(verdict) { return verdicts[at] == verdict }

  if is_reached(entry, entries, sorting, :first) {
    verdicts[at] == if buildings[at].source is :first { Verdict.keep } else { Verdict.drop }
  } else if is_reached(entry, entries, sorting, :second) {
    verdicts[at] == if buildings[at].source is :second { Verdict.keep } else { Verdict.drop }
  } else {
    verdicts[at] is none
  }
}

// A row that chooses this volunteer reaches the entry.
spec fn is_reached(entry: Entry, entries: [Entry], sorting: Sorting, source: Source) -> Bool {
  any chooser in entries {
    chooser.decision == :side(source) and reaches(chooser, entry, sorting)
  }
}

// The rows are in one queued group, and have the same rank on the sheet.
spec fn reaches(chooser: Entry, entry: Entry, sorting: Sorting) -> Bool {
  (some(from), some(at)) = (chooser.building, entry.building) else return false
  sorting.fates.get(from) == :queued
    and sorting.groups.get(from) == sorting.groups.get(at)
    and chooser.row.rank == entry.row.rank
}

// `choices` has, for each row's group and rank, just the volunteers whose choice reaches that row.
spec fn are_the_choices(entries: [Entry], sorting: Sorting, choices: Set<Choice>) -> Bool {
  every entry in entries {
    every source: Source {
      if entry.building is some(at) and sorting.groups.get(at) is some(group) {
        choices.has(entry.choice(group, source)) == is_reached(entry, entries, sorting, source)
      }
    }
  }
}

spec fn is_chosen(choices: Set<Choice>, group: Size, source: Source) -> Bool {
  any choice in choices { choice.group == group and choice.source == source }
}

spec fn has_both(choices: Set<Choice>, group: Size) -> Bool {
  is_chosen(choices, group, :first) and is_chosen(choices, group, :second)
}

// Among the rows of the choice's group and rank, one of that volunteer's doesn't say drop.
spec fn would_keep_one(
  choice: Choice,
  entries: [Entry],
  buildings: [Building],
  groups: [Size],
) -> Bool {
  any entry in entries {
    entry.building is some(at)
      and at < buildings.size
      and buildings[at].source == choice.source
      and groups.get(at) == choice.group
      and entry.row.rank == choice.rank
      and entry.decision != :own(:drop)
  }
}

// Returns an item for each building. Fails with every fault in the sheet, if it has any.
pub fn from_sheet(filled: Sheet, buildings: [Building], sorting: Sorting) -> List<Verdict?> {
  claim if succeeds { result.size == buildings.size }
  claim if succeeds { are_given_by(filled, buildings, sorting, result) }
  claim if succeeds { keep_the_chosen(filled, buildings, sorting.groups, result) }

  entries = list_entries(filled.rows, buildings)
  choices = list_choices(entries, sorting)
  faults = filled.faults
    + unknown_decisions(entries)
    + unknown_buildings(entries)
    + repeated_buildings(entries, buildings.size)
    + unqueued_decisions(entries, sorting.fates)
    + faulty_choices(entries, buildings, sorting, choices)
    + wrong_corners(entries, buildings)
  if not faults.is_empty() {
    // The sort is stable, so one row's faults stay in the order above.
    fail BadSheet { faults: faults.sorted_by(fault => fault.row) }
  }

  list_verdicts(entries, buildings, sorting, choices)
}

fn list_verdicts(
  entries: [Entry],
  buildings: [Building],
  sorting: Sorting,
  choices: Set<Choice>,
) -> List<Verdict?> {
  proved require are_the_choices(entries, sorting, choices)
  proved require every entry in entries {
    entry.decision is not none
      and entry.building is some(at)
      and entries.count(each => each.building == at) == 1
  }

  claim result.size == buildings.size and follows(entries, buildings, sorting, result)

  var verdicts = List<Verdict?>.filled(buildings.size, none)
  for done, entry in entries {
    invariant every earlier in entries[..done] {
      is_obeyed(earlier, entries, buildings, sorting, verdicts)
    }

    invariant every at, verdict in verdicts {
      if verdict is not none {
        any earlier in entries { earlier.building == at }
      }
    }

    at = entry.building else panic("an unknown building is a fault")
    verdicts[at] = verdict_on(entry, buildings[at].source, sorting.groups[at], choices)
  }

  verdicts
}

fn list_entries(rows: [Row], buildings: [Building]) -> List<Entry> {
  claim result.size == rows.size
  claim every number, entry in result {
    entry.row == rows[number]
      and entry.decision == parse_decision(rows[number].decision.lower_ascii())
      and if entry.building is some(at) { buildings[at].name() == rows[number].building }
  }

  var positions = Map<Text, Size>()
  for at, building in buildings {
    invariant every name, earlier in positions {
      earlier < at and buildings[earlier].name() == name
    }

    positions[building.name()] = at
  }

  rows.map(row => {
    decision = parse_decision(row.decision.lower_ascii())
    Entry { row, building: positions.get(row.building), decision }
  })
}

fn list_choices(entries: [Entry], sorting: Sorting) -> Set<Choice> {
  claim are_the_choices(entries, sorting, result)

  var choices = Set<Choice>()
  for entry in entries {
    (some(at), some(:side(source))) = (entry.building, entry.decision) else continue
    if sorting.fates[at] is :queued { choices.add(entry.choice(sorting.groups[at], source)) }
  }

  choices
}

fn Entry.choice(self, group: Size, source: Source) -> Choice {
  Choice { group, rank: @row.rank, source }
}

fn verdict_on(entry: Entry, source: Source, group: Size, choices: Set<Choice>) -> Verdict? {
  if entry.decision is some(:own(verdict)) { return verdict }

  chosen = try Source.all.first_where(each => choices.has(entry.choice(group, each)))
  if source == chosen { :keep } else { :drop }
}

fn unknown_decisions(entries: [Entry]) -> List<Fault> {
  claim if result.is_empty() {
    every entry in entries { entry.decision is not none }
  }

  entries.filter(entry => entry.decision is none).map(entry => {
    entry.fault("the decision \"{entry.row.decision}\" isn't keep, drop, first or second")
  })
}

fn unknown_buildings(entries: [Entry]) -> List<Fault> {
  claim if result.is_empty() {
    every entry in entries { entry.building is not none }
  }

  unknown = entries.filter(entry => entry.building is none)
  unknown.map(entry => entry.fault("the building is in neither file"))
}

fn repeated_buildings(entries: [Entry], building_count: Size) -> List<Fault> {
  claim if result.is_empty() {
    every entry in entries {
      if entry.building is some(at) { entries.count(each => each.building == at) == 1 }
    }
  }

  var times_listed = List.filled(building_count, 0)
  for entry in entries {
    if entry.building is some(at) { times_listed[at] += 1 }
  }

  prove every entry in entries {
    if entry.building is some(at) and at < times_listed.size {
      1 <= entries.count(each => each.building == at) <= times_listed[at]
    }
  }

  repeated = entries.filter(entry => entry.building is some(at) and times_listed[at] > 1)
  repeated.map(entry => entry.fault("the building is listed more than once"))
}

fn unqueued_decisions(entries: [Entry], all_fates: [Fate]) -> List<Fault> {
  claim if result.is_empty() {
    every entry in entries {
      if entry.building is some(at) and entry.decision != :blank { all_fates.get(at) == :queued }
    }
  }

  unqueued = entries.filter(entry => {
    entry.building is some(at) and entry.decision != :blank and all_fates[at] is not :queued
  })

  unqueued.map(entry => entry.fault("the building isn't queued, so it can't have a decision"))
}

// Lists the rows whose first or second is contradicted in their group, or would keep nothing.
fn faulty_choices(
  entries: [Entry],
  buildings: [Building],
  sorting: Sorting,
  choices: Set<Choice>,
) -> List<Fault> {
  claim if result.is_empty() {
    every entry in entries {
      if entry.building is some(at)
          and entry.decision is some(:side(source))
          and sorting.fates.get(at) == :queued {
        sorting.groups.get(at) is some(group)
          and not has_both(choices, group)
          and if choices.has(entry.choice(group, source)) {
            would_keep_one(entry.choice(group, source), entries, buildings, sorting.groups)
          }
      }
    }
  }

  with_both = groups_with_both(choices)
  keeping_none = choices_that_keep_none(choices, entries, buildings, sorting.groups)
  var faults = List<Fault>()
  for entry in entries {
    (some(at), some(:side(source))) = (entry.building, entry.decision) else continue
    if sorting.fates[at] is not :queued { continue }

    group = sorting.groups[at]
    if with_both.has(group) {
      faults.push(entry.fault("the building's group has both first and second"))
    } else if keeping_none.has(entry.choice(group, source)) {
      reason = "the decision would keep none of the {source.name} volunteer's buildings, "
        + "since those with this group and rank say drop, or there are none"
      faults.push(entry.fault(reason))
    }
  }

  faults
}

fn groups_with_both(choices: Set<Choice>) -> Set<Size> {
  claim every group: Size { result.has(group) == has_both(choices, group) }

  groups_choosing(:first, choices).intersection(groups_choosing(:second, choices))
}

fn groups_choosing(source: Source, choices: Set<Choice>) -> Set<Size> {
  claim every group: Size { result.has(group) == is_chosen(choices, group, source) }

  var groups = Set<Size>()
  for choice in choices {
    if choice.source == source { groups.add(choice.group) }
  }

  groups
}

// Strikes off each choice that reaches a row of its volunteer's which doesn't say drop.
fn choices_that_keep_none(
  take choices: Set<Choice>,
  entries: [Entry],
  buildings: [Building],
  groups: [Size],
) -> Set<Choice> {
  claim every choice in old choices {
    result.has(choice) or would_keep_one(choice, entries, buildings, groups)
  }

  for entry in entries {
    at = entry.building else continue
    if entry.decision == :own(:drop) { continue }
    _ = choices.swap_remove(entry.choice(groups[at], buildings[at].source))
  }

  choices
}

fn wrong_corners(entries: [Entry], buildings: [Building]) -> List<Fault> {
  entries.filter_map(entry => {
    corner = buildings[try entry.building].outline.first_corner
    if is_empty_or(entry.row.x, corner.x) and is_empty_or(entry.row.y, corner.y) { return none }
    entry.fault("x and y don't fit the building, which starts at {corner.x},{corner.y}")
  })
}

fn Entry.fault(self, reason: Str) -> Fault {
  Fault { row: @row.number, subject: @row.building, reason }
}

type Whole = Decimal(0)

// A spreadsheet may save 50000000000 as 5.00E+10. Nothing is rounded in reading it.
fn is_empty_or(cell: Str, coordinate: Coordinate) -> Bool {
  cell.is_empty() or Whole.read(cell)?.units == coordinate
}
