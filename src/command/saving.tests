// Saving the pages, and leaving the old ones alone.
import server/scenarios {
  CommandResult, check_concurrent, main_host, read_file, run_command, write_file,
}
import ../main { command, example_bays, saved_pages, with_example }

test "a mistake leaves the earlier signs alone" with scenarios {
  with_example(() => {
    expect run_command(command).exit_code == 0
    earlier = read_file("signs/signs.html")
    expect earlier is some(page) and page.contains(">641.59 – 973<")

    write_file(each("catalog.csv", "bays.csv", "subjects.csv"), "nonsense\n")
    expect run_command(command).exit_code == 1
    expect read_file("signs/signs.html") == earlier
  })
}

test "an input is never overwritten" with scenarios {
  with_example(() => {
    write_file("signs.html", example_bays)
    expect run_command("catalog.csv signs.html subjects.csv --out .") == CommandResult {
      exit_code: 2,
      stderr: "shelf-signs: ./signs.html is one of the inputs, so choose another --out\n",
    }

    expect read_file("signs.html") == example_bays
  })
}

test "a folder that can't be made is reported" with scenarios {
  with_example(() => {
    write_file("signs", "")
    expect run_command(command) == CommandResult {
      exit_code: 3,
      stderr: "shelf-signs: signs: it isn't a folder; run this again before you print\n",
    }
  })
}

test "two runs at once leave one run's pages, and not a mixture" with scenarios {
  with_example(() => {
    write_file("other.csv", "aisle,bay,first_book\n9,Z,005.133 KER\n")
    check_concurrent(command, command.replace("bays", "other"))
  })
}

// Runs the example, and then changes its bays. Returns the pages from before and after the change,
// and leaves the earlier ones on the disk.
fn before_and_after_a_shift() -> (List<Text?>, List<Text?>) {
  write_file("shifted.csv", "aisle,bay,first_book\n9,Z,005.133 KER\n")
  expect run_command(command.replace("bays", "shifted")).exit_code == 0
  after = saved_pages()
  expect run_command(command).exit_code == 0
  (saved_pages(), after)
}

test "a disk with room for only some of the pages keeps all the old ones" with scenarios {
  with_example(() => {
    (before, after) = before_and_after_a_shift()
    room = after.sum(page => (page else "").size) - 1
    main_host().edit_disk((edit disk) => { disk.free_bytes = room })
    expect run_command(command.replace("bays", "shifted")).exit_code == 3
    expect saved_pages() == before
  })
}

test "whatever fails, each page is whole, and all are new if the run succeeds" with scenarios {
  with_example(() => {
    (before, after) = before_and_after_a_shift()
    result = simulate(() => run_command(command.replace("bays", "shifted")))
    for at, page in saved_pages() {
      expect page == after[at] or (result.exit_code != 0 and page == before[at])
    }
  })
}
