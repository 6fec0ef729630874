// The volunteers' files, and what's said of faulty ones.
import server/scenarios { read_file, run_command, write_file }
import /src/geojson { collection, feature, layer_of_blocks }
import /src/main { ana, with_tool }
import ./helpers { ids_in, refusal }

test "a merged layer can be compared again" with scenarios {
  with_tool(() => {
    expect run_command("ana ben -o o").exit_code == 0
    expect run_command("o/merged.geojson ben -o again").exit_code == 0
    expect ids_in("again/replaced.geojson") == ["second/1", "second/6"]
  })
}

test "the problems of both files are listed, and nothing is written" with scenarios {
  with_tool(() => {
    write_file("tangled", ana.utf8_lossy().replace("[20,0],[20,10]", "[20,10],[20,0]"))
    write_file("cut", "[")
    expect run_command("tangled cut -o o") == refusal(1, [
      "tangled: building school: the outline crosses itself",
      "cut: must be JSON, but ends too soon",
    ])
    expect run_command("ana nobody -o o") == refusal(2, [`"nobody": no such file or folder`])
    expect read_file("o/merged.geojson") is none
  })
}

test "a repeated property is listed with its building, beside the other faults" with scenarios {
  with_tool(() => {
    blocks =
      layer_of_blocks([(`"a"`, 0, 0, 10, 10), (`"depot"`, 50, 0, 60, 10), (`"flat"`, 70, 0, 80, 0)])
    write_file("a", blocks.replace(`"depot",`, `"depot","properties":{"name":"A","name":"A"},`))
    expect run_command("a ben -o o") == refusal(1, [
      `a: building depot: has a duplicate key in an object: "name"`,
      "a: building flat: the outline encloses no ground",
    ])
    expect read_file("o/merged.geojson") is none
  })
}

test "a faulty outline in the second file alone refuses the run" with scenarios {
  with_tool(() => {
    write_file("a", layer_of_blocks([(`"a"`, 0, 0, 10, 10)]))
    write_file("b", collection([
      feature(`"id":"bowtie",`, "[[[0,0],[10,10],[10,0],[0,10],[0,0]]]"),
    ]))
    expect run_command("a b --out o")
      == refusal(1, ["b: building bowtie: the outline crosses itself"])
  })
}
