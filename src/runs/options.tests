// The command line.
import server/scenarios { read_file, run_command, write_file }
import /src/main { with_tool }
import ./helpers { ids_in, refusal, write_four_houses }

test "the options choose the threshold and whose outline is kept" with scenarios {
  with_tool(() => {
    expect run_command("ana ben -o at --threshold 7439/8601 --keep second").exit_code == 0
    expect ids_in("at/replaced.geojson") == ["first/school"]
    expect run_command("ana ben -o above --threshold 0.864899430298802465").exit_code == 0
    expect ids_in("above/replaced.geojson") == []
    expect run_command("ana ben -o o -t 60") == refusal(2, [
      "--threshold must be above 0 and at most 1, as in 3/5, 0.6 or 60% (see --help)",
    ])
  })
}

test "no option may be given twice, in any spelling, even with the same value" with scenarios {
  (name, other_name, value) = each(
    ("--out", "-o", "o"),
    ("--threshold", "-t", "3/5"),
    ("--keep", "--keep", "first"),
    ("--sliver", "--sliver", "0"),
    ("--decisions", "--decisions", "sheet"),
  )
  spellings = ["{name} {value}", "{name}={value}", "{other_name} {value}"]
  twice = "{each(spellings)} ben {each(spellings)}"
  with_tool(() => {
    write_file("sheet", "building,decision\n")
    expect run_command(if name == "--out" { "ana {twice}" } else { "ana {twice} -o o" })
      == refusal(2, ["{name} was given twice (see --help)"])
    expect read_file("o/merged.geojson") is none
  })
}

test "a second sheet is refused, and doesn't replace the first" with scenarios {
  with_tool(() => {
    write_four_houses()
    write_file("one", "building,decision\nfirst/a,keep\nsecond/b,drop\n")
    write_file("two", "building,decision\nfirst/c,keep\nsecond/d,drop\n")
    expect run_command("a b --out o --sliver 10 --decisions one --decisions two")
      == refusal(2, ["--decisions was given twice (see --help)"])
    expect read_file("o/merged.geojson") is none
  })
}

test "--sliver has to be a whole number from 0 to 10^18" with scenarios {
  area = each(
    "0.5",
    "-1",
    "1000000000000000001",
    "99999999999999999999",
    "10.0",
    "1e4",
    "1/2",
    "ten",
    "",
  )
  with_tool(() => {
    ran = run_command("ana ben --out o --sliver={area}")
    expect ran.exit_code == 2 and ran.stdout == "" and ran.stderr.contains("--sliver")
    expect read_file("o/merged.geojson") is none
  })
}

test "--help gives an example of --sliver" with scenarios {
  with_tool(() => {
    help = run_command("--help").stdout.words().list().join(" ")
    expect help.contains("on a centimeter grid, --sliver 10000 is one square meter")
  })
}
