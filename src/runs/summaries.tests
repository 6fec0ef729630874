// What a run prints when it succeeds. It's written out here, and shares nothing with report.stet.
import server/scenarios { CommandResult }

pub data Summary {
  buildings: Int,
  kept: Int = 0,
  replaced: Int = 0,
  queued: Int = 0,
  new: Int = 0,
  duplicates: Int = 0,
  splits: Int = 0,
  conflicts: Int = 0,
}

pub fn one_conflict(buildings: Int) -> Summary {
  Summary { buildings, queued: buildings, conflicts: 1 }
}

pub fn Summary.printed(self) -> CommandResult {
  stdout = """
    {@buildings.with_noun("building")}: {@kept} kept, {@replaced} replaced, {@queued} queued
    new buildings: {@new}
    duplicate pairs: {@duplicates}
    drawn as several: {@splits}
    conflicts: {@conflicts}

    """
  CommandResult { stdout }
}

// `pairs` names the overlapping buildings that hold groups back.
pub fn Summary.printed_with_sheet(
  self,
  settled: Int,
  held_back: Int = 0,
  pairs: [(Text, Text)] = [],
) -> CommandResult {
  warnings = pairs.map(((one, other)) => {
    "footprints: held back: {one} and {other} overlap, but both are to be kept\n"
  })

  CommandResult {
    stdout: @printed().stdout + "settled by review: {settled}\nheld back: {held_back}\n",
    stderr: warnings.join(""),
  }
}
