// Reading the staff's files, and reporting their mistakes.
import server/scenarios { CommandResult, read_file, run_command, write_file }
import ../main {
  branch_files, command, example_files, listed_command, saved_pages, with_empty_disk, with_example,
  with_files, write_bays, write_catalog, write_subjects,
}
import ../samples { csv_of }

test "a spreadsheet's export is signed like any other catalog" with scenarios {
  with_empty_disk(() => {
    export = "\u{feff}Title;Call Number;Status\r\nElements;516 EUC;\r\n"
      + "\"Soup; stew\";641.8  SOU ;On Loan\r\n;;\r\n"
      + "Salt;641.5 NOS;in\r\nA history;973 ZIN;Available\r\n"
    write_file("catalog.csv", export)
    write_bays(["1,A,516 EUC", "2,A,973 ZIN"])
    write_subjects(["500,599,Science", "641,,Cooking", "900,999,History"])
    expect run_command(command) == CommandResult {
      stdout: """
        Aisle  Bay  Books  Range      Leading subjects
        1      A        3  516 – 641  Cooking, Science
        2      A        1  973        History

        """,
    }
  })
}

test "a remark in a column with no heading is ignored between tabs" with scenarios {
  with_empty_disk(() => {
    write_file("catalog.csv", csv_of("call_number\t", [
      "FIC KING\tsigned", "FIC LEE\tworn", "FIC LEE H\t", "FIC MOSS\t",
    ]))
    write_bays(["1,A,FIC KING", "2,A,FIC LEE H"])
    write_subjects(["FIC,,Fiction"])
    expect run_command(command) == CommandResult {
      stdout: """
        Aisle  Bay  Books  Range                  Leading subjects
        1      A        2  FIC – FIC LEE exactly  Fiction
        2      A        2  FIC LEE H – FIC M      Fiction

        """,
      stderr: "shelf-signs: note: no book has a status of on loan, "
        + "so they're all taken to be on the shelves\n",
    }
  })
}

test "mistakes are reported by file and line" with scenarios {
  with_example(() => {
    write_file("bays.csv", "aisle,bay,first_book\n,A,005.133 KER\n1,B,-\n")
    expect run_command(command) == CommandResult {
      exit_code: 1,
      stderr: "shelf-signs: bays.csv:2: aisle is empty\n"
        + "shelf-signs: bays.csv:3: - isn't a call number\n",
    }
  })
}

test "two bays can't begin with one call number, however it's written" with scenarios {
  with_empty_disk(() => {
    write_catalog(["FIC KING,", "FIC LEE,", "FIC LEE,", "FIC MOSS,out"])
    write_bays(["1,A,FIC KING", "1,B,FIC LEE", "1,C,Fic Lee"])
    write_subjects(["FIC,,Fiction"])
    expect run_command(command) == CommandResult {
      exit_code: 1,
      stderr: "shelf-signs: bays.csv:4: the bay above also begins with Fic Lee, so no range "
        + "can tell them apart; list them as one bay, such as 3-4\n",
    }
  })
}

test "whichever heading is misspelled, staff are told which, or the pages are the same"
    with scenarios {
  (name, text) = each(example_files)
  heading = each(text.lines()[0].split(',').list())
  with_example(() => {
    expect run_command(command).exit_code == 0
    right = saved_pages()
    (before, after) = text.cut_text(heading)
    write_file(name, "{before}{heading}x{after else panic("the file has its own heading")}")
    expect run_command(command).stderr.words().has(heading) or saved_pages() == right
  })
}

test "a file that can't be read is reported" with scenarios {
  with_example(() => {
    expect run_command(command.replace("bays", "gone"))
      == CommandResult { exit_code: 2, stderr: "shelf-signs: gone.csv: no such file or folder\n" }
  })
}

test "a file in Windows' own encoding is a mistake at its first accent" with scenarios {
  with_example(() => {
    accent: [u8; 1] = [0xcd]
    write_file("catalog.csv", concat(["call_number\r\nFIC ABE\r\nFIC GARC", accent, "A\r\n"]))
    expect run_command(command) == CommandResult {
      exit_code: 1,
      stderr: "shelf-signs: catalog.csv:3: this line isn't UTF-8; save the file as UTF-8\n",
    }
  })
}

test "bad bytes in any file are reported by the first one's line, and change no page" (
  line: u8,
  is_last: Bool,
) with scenarios {
  (name, text) = each(example_files)

  // A Windows letter, a stray continuation, a character that's cut off, and a surrogate.
  samples: List<List<u8>> = [[0xcd], [0x80], [0xe2, 0x80], [0xed, 0xa0, 0x80]]
  bad = each(samples)
  lines = ["\u{feff}", ""] + text.lines()[..]
  at = Int(line) % lines.size
  before = "{lines[..=at].join("\r\n")},\"É\n"
  damaged = if is_last { concat([before, bad]) } else { concat([before, bad, "\"\n", text, bad]) }
  with_example(() => {
    write_file(name, damaged)
    expect run_command(command) == CommandResult {
      exit_code: 1,
      stderr: "shelf-signs: {name}:{at + 2}: this line isn't UTF-8; save the file as UTF-8\n",
    }

    expect saved_pages().all(page => page is none)
  })
}

// One byte of a file is replaced, or if there's no `byte`, the file is cut off there.
data Damage { at: u16, byte: u8? }

fn expect_refused_or_used(damage: Damage, files: [(Text, Text)], arguments: Str) {
  (name, text) = each(files)
  var damaged = copy text.bytes
  index = Int(damage.at) % damaged.size
  if damage.byte is some(wrong) { damaged[index] = wrong } else { damaged.truncate(index) }
  with_files(files, () => {
    write_file(name, damaged)
    result = run_command(arguments)
    expect if damaged.utf8() is none { result.exit_code == 1 } else { result.exit_code <= 1 }
    expect (result.exit_code == 0) == (read_file("signs/signs.html") is not none)
  })
}

// These are two tests because each test gets its own share of drawn inputs.
test "a damaged file is refused or used, and never crashes the program" (damage: Damage)
    with scenarios {
  expect_refused_or_used(damage, example_files, command)
}

test "with a list too, a damaged file is refused or used, and never crashes the program" (
  damage: Damage,
) with scenarios {
  expect_refused_or_used(damage, branch_files, listed_command)
}
