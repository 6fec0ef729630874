// The output folder.
import server/scenarios {
  check_all_or_nothing, check_concurrent, main_host, read_file, run_command, write_file,
}
import /src/main { ana, with_tool }
import ./helpers { ids_in, refusal }

test "nothing is overwritten" with scenarios {
  with_tool(() => {
    expect run_command("ana ben -o o").exit_code == 0
    write_file("o/queue.csv", "half reviewed")
    expect run_command("ana ben -o o") == refusal(3, ["can't save o: it already exists"])
    expect run_command("ana ben -o ana") == refusal(3, ["can't save ana: it already exists"])
    expect read_file("o/queue.csv") == "half reviewed"
    expect read_file("ana") == ana.utf8_lossy()
  })
}

test "a folder that holds only a queue is left as it was" with scenarios {
  with_tool(() => {
    main_host().edit_disk(disk => { disk.folders["o"] = true })
    write_file("o/queue.csv", "half reviewed\n")
    expect run_command("ana ben --out o") == refusal(3, ["can't save o: it already exists"])
    expect read_file("o/queue.csv") == "half reviewed\n"
    expect read_file("o/merged.geojson") is none
  })
}

test "the folder may be an empty one, but its parent has to exist" with scenarios {
  with_tool(() => {
    main_host().edit_disk(disk => { disk.folders["empty"] = true })
    expect run_command("ana ben -o empty").exit_code == 0
    expect ids_in("empty/replaced.geojson") == ["second/1"]
    expect run_command("ana ben -o no/o") == refusal(3, ["can't save no/o: no such file or folder"])
    expect run_command("ana ben -o .")
      == refusal(3, ["can't save .: the path or the operation is invalid"])
  })
}

test "whatever fails, the folder is whole or missing" with scenarios {
  with_tool(() => check_all_or_nothing("ana ben -o o"))
}

test "two runs at once don't mix their files" with scenarios {
  with_tool(() => check_concurrent("ana ben -o o", "ben ana -o o", busy: ["busy"]))
}
