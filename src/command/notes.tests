// The notes that ask staff to look at the shelves.
import server/scenarios { CommandResult, run_command, write_file }
import ../main {
  command, example_catalog, with_empty_disk, with_example, write_bays, write_catalog,
  write_subjects,
}

test "what only a look at the shelves can settle is noted" with scenarios {
  with_example(() => {
    extra = "000.1 ABE,,\nFIC MURAKAMI,,\nFIC MURAKAMI,,on loan\nFIC AUSTEN,,on loan\n"
    write_file("catalog.csv", example_catalog + extra)
    result = run_command(command)
    expect result.exit_code == 0
    expect result.stderr.lines() == [
      "shelf-signs: note: 000.1 ABE sorts before the first bay's first book and isn't marked as "
        + "on loan, so that bay's range reaches back to it",
      "shelf-signs: note: check that all 2 shelved books marked FIC MURAKAMI are in aisle 3, bay B",
    ]
  })
}

test "shelved copies of a bay's first book all go in that bay, and are noted" with scenarios {
  with_empty_disk(() => {
    write_catalog(["FIC KING,", "FIC LEE,", "FIC LEE,", "FIC LEE,out", "FIC LEE,", "FIC MOSS,"])
    write_bays(["1,A,FIC KING", "1,B,FIC LEE"])
    write_subjects(["FIC,,Fiction"])
    expect run_command(command) == CommandResult {
      stdout: """
        Aisle  Bay  Books  Range          Leading subjects
        1      A        1  FIC – FIC K    Fiction
        1      B        5  FIC L – FIC M  Fiction

        """,
      stderr: "shelf-signs: note: check that all 3 shelved books marked FIC LEE are in aisle "
        + "1, bay B\n",
    }
  })
}

test "a bay that runs into another collection keeps its range, and is noted" with scenarios {
  with_empty_disk(() => {
    write_catalog([
      "973 MCC,", "FIC ABBOTT,", "FIC YOUNG,", "J 599 BAT,", "J 811 SIL,", "MYS ADAMS,",
      "MYS CHRISTIE,", "MYS DOYLE,on loan",
    ])
    write_bays(["1,A,973 MCC", "2,A,FIC ABBOTT", "5,A,J 599 BAT", "2,B,MYS CHRISTIE"])
    write_subjects(["900,999,History", "FIC,,Fiction", "J,,Children", "MYS,,Mystery"])
    expect run_command(command) == CommandResult {
      stdout: """
        Aisle  Bay  Books  Range          Leading subjects
        1      A        1  973            History
        2      A        2  FIC            Fiction
        5      A        3  J – MYS A      Children, Mystery
        2      B        2  MYS C – MYS D  Mystery

        """,
      stderr: "shelf-signs: note: check that MYS ADAMS is in aisle 5, bay A, "
        + "or else add a row that begins with it\n",
    }
  })
}

test "a bay that runs into two other collections is noted by the first and last of their books"
    with scenarios {
  with_empty_disk(() => {
    write_catalog([
      "900 ABC,", "973 ZIN,on loan", "B CURIE,", "B LINCOLN,", "DVD ALIEN,", "DVD BRAVE,",
      "DVD CARS,on loan", "DVD JAWS,", "FIC ABBOTT,",
    ])
    write_bays(["1,A,900 ABC", "7,B,DVD JAWS", "2,A,FIC ABBOTT"])
    write_subjects(["900,999,History", "B,,Biography", "DVD,,Films", "FIC,,Fiction"])
    expect run_command(command) == CommandResult {
      stdout: """
        Aisle  Bay  Books  Range        Leading subjects
        1      A        7  900 – DVD C  Films, History, Biography
        7      B        1  DVD J        Films
        2      A        1  FIC          Fiction

        """,
      stderr: "shelf-signs: note: check that every book from B CURIE to DVD BRAVE is in aisle 1, "
        + "bay A, or else add a row for each collection that isn't\n",
    }
  })
}

test "a lone E on loan goes with E SEUSS, and a lone author among the novels is noted"
    with scenarios {
  with_empty_disk(() => {
    write_catalog(["973 ZIN,", "E,on loan", "E SEUSS,", "E WILLEMS,", "FIC ABBOTT,", "GRISHAM,"])
    write_bays(["1,A,973 ZIN", "2,A,E SEUSS", "3,A,FIC ABBOTT"])
    write_subjects(["900,999,History", "E,,Picture books", "FIC,,Fiction"])
    expect run_command(command) == CommandResult {
      stdout: """
        Aisle  Bay  Books  Range    Leading subjects
        1      A        1  973      History
        2      A        3  E        Picture books
        3      A        2  FIC – G  Fiction

        """,
      stderr: "shelf-signs: note: check that GRISHAM is in aisle 3, bay A, or else add a row "
        + "that begins with it\n",
    }
  })
}

test "a bay that's listed twice gets a range for each of its collections" with scenarios {
  with_empty_disk(() => {
    write_catalog(["FIC ABBOTT,", "J 599 BAT,", "MYS ADAMS,", "MYS CHRISTIE,", "MYS DOYLE,out"])
    write_bays(["2,A,FIC ABBOTT", "5,A,J 599 BAT", "2,A2,MYS ADAMS", "2,B,MYS CHRISTIE"])
    write_subjects(["FIC,,Fiction"])
    expect run_command(command) == CommandResult {
      stdout: """
        Aisle  Bay  Books  Range          Leading subjects
        2      A        1  FIC            Fiction
        5      A        1  J
        2      A2       1  MYS – MYS A
        2      B        2  MYS C – MYS D

        """,
    }
  })
}

test "a bay may run from one Library of Congress class into another" with scenarios {
  with_empty_disk(() => {
    write_catalog(["Q175 .K95,", "QA76.6 .K6,", "QB43 .S2,out"])
    write_bays(["1,A,Q175 .K95"])
    write_subjects(["Q,,Science"])
    result = run_command("{command} --scheme lc")
    expect result.exit_code == 0 and result.stderr == ""
  })
}
