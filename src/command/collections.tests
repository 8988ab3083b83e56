// Signing listed collections, and the mistakes in a list.
import server/scenarios { CommandResult, read_file, run_command, write_file }
import ../main {
  listed_command, saved_pages, with_empty_disk, with_example, write_bays, write_catalog,
  write_classed_collections, write_collections, write_subjects,
}

test "listed collections may share a bay, and come in the order that staff walk them"
    with scenarios {
  with_empty_disk(() => {
    write_catalog([
      "FIC ABBOTT,",
      "FIC MORRISON,",
      "FIC MUNRO,out",
      "FIC MURAKAMI,",
      "FIC WOOLF,",
      "MYS ADAMS,",
      "MYS BEATON,",
      "MYS CHRISTIE,",
      "MYS SAYERS,",
      "J FICTION AVI,on loan",
      "J FICTION BLUME,",
      "J FICTION DAHL,",
      "001.94 SAG,",
      "398.2 GRI,",
      "523.1 HAW,",
      "940.3 TUC,",
    ])
    write_bays([
      "1,A,FIC ABBOTT",
      "1,B,FIC MURAKAMI",
      "1,B,MYS BEATON",
      "1,C,MYS CHRISTIE",
      "2,A,001.94 SAG",
      "2,B,523.1 HAW",
      "3,A,J FICTION BLUME",
    ])
    write_subjects(["398,,Folk tales", "500,599,Science", "900,999,History"])
    write_collections([
      ",Nonfiction",
      "FIC,Fiction",
      "MYS,Mysteries",
      "J FICTION,Children's fiction",
      "DVD,Films",
    ])
    expect run_command(listed_command) == CommandResult {
      stdout: """
        Aisle  Bay  Collection          Books  Range            Leading subjects
        1      A    Fiction                 3  FIC – FIC MUN
        1      B    Fiction                 2  FIC MUR – FIC W
        1      B    Mysteries               2  MYS – MYS B
        1      C    Mysteries               2  MYS C – MYS S
        2      A    Nonfiction              2  001 – 398        Folk tales
        2      B    Nonfiction              2  523 – 940        Science, History
        3      A    Children's fiction      3  J FICTION

        """,
      stderr: "shelf-signs: note: MYS ADAMS sorts before the first bay's first book and isn't "
        + "marked as on loan, so that bay's range reaches back to it (Mysteries, aisle 1, bay B)\n",
    }
  })
}

test "biographies at 92 are excepted from the numbers around them" with scenarios {
  with_empty_disk(() => {
    write_catalog([
      "001.94 SAG,", "153.42 KAH,", "398.2 GRI,", "523.1 HAW,", "914.2 BRY,", "92 ADAMS,out",
      "92 CURIE,", "092 EARHART,", "92 KELLER,", "92 LINCOLN,", "92 TUBMAN,", "920 VAS,",
      "940.3 TUC,",
    ])
    write_bays(["1,A,001.94 SAG", "1,B,523.1 HAW", "2,A,92 CURIE", "2,B,92 LINCOLN", "2,C,920 VAS"])
    write_subjects([
      "000,099,General", "150,159,Psychology", "398,,Folk tales", "92,,Lives", "900,999,History",
    ])
    write_collections([",Nonfiction", "92,Biography"])
    expect run_command(listed_command) == CommandResult {
      stdout: """
        Aisle  Bay  Collection  Books  Range                Leading subjects
        1      A    Nonfiction      3  001 – 398 except 92  General, Psychology, Folk tales
        1      B    Nonfiction      2  523 – 914            History
        2      A    Biography       4  92 – 92 K            Lives
        2      B    Biography       2  92 L – 92 T          Lives
        2      C    Nonfiction      2  920 – 940            History

        """,
    }
  })
}

test "a star takes fiction that's marked with just its author" with scenarios {
  with_empty_disk(() => {
    write_catalog([
      "ACHEBE C,",
      "B LINCOLN,",
      "BRONTE E,",
      "DVD JAWS,",
      "SMITH,",
      "SMITH J,checked out",
      "SMITHSON A,",
      "WOOLF V,",
      "641.5 ROM,",
    ])
    write_bays(["1,A,ACHEBE C", "1,B,SMITHSON A", "2,A,641.5 ROM", "2,B,B LINCOLN", "2,C,DVD JAWS"])
    write_subjects(["B,,Lives", "641,,Cooking"])
    write_collections(["*,Fiction", ",Nonfiction", "DVD,Films", "B,Biography"])
    expect run_command(listed_command) == CommandResult {
      stdout: """
        Aisle  Bay  Collection  Books  Range                      Leading subjects
        1      A    Fiction         4  A – SMITH J except DVD, B
        1      B    Fiction         2  SMITHS – W
        2      A    Nonfiction      1  641                        Cooking
        2      B    Biography       1  B – B L                    Lives
        2      C    Films           1  DVD

        """,
    }
  })
}

test "a prefix with a comma reads as one exception" with scenarios {
  with_empty_disk(() => {
    write_catalog(["J 398.2 Gri,on loan", "J B Keller,", "J Fic Dahl,", "J Gn Bone,"])
    write_bays(["1,A,J 398.2 Gri", "1,B,J Fic Dahl", "1,C,J B Keller"])
    write_subjects(["398,,Folk tales"])
    write_classed_collections(["J,Children,yes", `"J, Fic",Stories,`, "J B,Lives,"])
    expect run_command(listed_command) == CommandResult {
      stdout: """
        Aisle  Bay  Collection  Books  Range                   Leading subjects
        1      A    Children        2  J except "J, Fic", J B  Folk tales
        1      B    Stories         1  J Fic
        1      C    Lives           1  J B

        """,
    }

    expect run_command("{listed_command} --capitals") == CommandResult {
      stdout: """
        Aisle  Bay  Collection  Books  Range                   Leading subjects
        1      A    Children        2  J except "J, FIC", J B  Folk tales
        1      B    Stories         1  J FIC
        1      C    Lives           1  J B

        """,
    }
  })
}

test "a collection with books but no bay is a mistake" with scenarios {
  with_empty_disk(() => {
    write_catalog(["001.94 SAG,", "940.3 TUC,", "DVD JAWS,out", "FIC ABBOTT,"])
    write_bays(["1,A,FIC ABBOTT", "2,A,001.94 SAG"])
    write_subjects(["900,999,History"])
    write_collections([",Nonfiction", "FIC,Fiction", "DVD,Films"])
    expect run_command(listed_command) == CommandResult {
      exit_code: 1,
      stderr: "shelf-signs: collections.csv:4: Films has books, such as DVD JAWS, "
        + "but no bay begins with one of them\n",
    }

    expect saved_pages().all(page => page is none)
  })
}

test "a book that no collection takes is a mistake" with scenarios {
  with_empty_disk(() => {
    write_catalog(["001.94 SAG,", "B LINCOLN,", "BOARD CARLE,", "FIC ABBOTT,"])
    write_bays(["1,A,FIC ABBOTT", "2,A,001.94 SAG", "2,B,B LINCOLN"])
    write_subjects(["B,,Lives"])
    write_collections([",Nonfiction", "FIC,Fiction", "B,Biography"])
    expect run_command(listed_command) == CommandResult {
      exit_code: 1,
      stderr: "shelf-signs: catalog.csv:4: no collection takes BOARD CARLE; add a row for its prefix\n",
    }

    expect saved_pages().all(page => page is none)
  })
}

test "a bay that's out of order in its collection is a mistake" with scenarios {
  with_empty_disk(() => {
    write_catalog(["001.94 SAG,", "940.3 TUC,", "FIC ABBOTT,", "FIC MORRISON,"])
    write_bays(["1,A,FIC MORRISON", "2,A,001.94 SAG", "2,B,940.3 TUC", "3,A,FIC ABBOTT"])
    write_subjects(["900,999,History"])
    write_collections([",Nonfiction", "FIC,Fiction"])
    expect run_command(listed_command) == CommandResult {
      exit_code: 1,
      stderr: "shelf-signs: bays.csv:5: FIC ABBOTT sorts before FIC MORRISON, which begins the bay "
        + "above in Fiction; list the bays in call number order\n",
    }

    expect saved_pages().all(page => page is none)
  })
}

test "the list of collections is reported and spared like the other files" with scenarios {
  with_example(() => {
    expect run_command(listed_command) == CommandResult {
      exit_code: 2,
      stderr: "shelf-signs: collections.csv: no such file or folder\n",
    }

    write_file("collections.csv", "prefix,name\n*,\n")
    expect run_command(listed_command)
      == CommandResult { exit_code: 1, stderr: "shelf-signs: collections.csv:2: name is empty\n" }
    expect saved_pages().all(page => page is none)

    write_file("carts.html", "prefix,name\n*,All\n")
    expect run_command(
      "catalog.csv bays.csv subjects.csv --collections carts.html --out ."
    ).exit_code == 2
    expect read_file("carts.html") == "prefix,name\n*,All\n"
  })
}
