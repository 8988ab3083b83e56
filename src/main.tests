// These helpers run the real main on a simulated machine. The examples are tested here, and each
// kind of rule has a file of its own in command/.
import server/scenarios { CommandResult, read_file, run_command, write_file }
import ./samples { csv_of }

pub const command = "catalog.csv bays.csv subjects.csv --out signs"

pub const listed_command =
  "catalog.csv bays.csv subjects.csv --collections collections.csv --out signs"

pub const example_catalog: Str = embed "../example/catalog.csv"
pub const example_bays: Str = embed "../example/bays.csv"
const example_subjects: Str = embed "../example/subjects.csv"
const branch_catalog: Str = embed "../example/branch/catalog.csv"
const branch_bays: Str = embed "../example/branch/bays.csv"
const branch_collections: Str = embed "../example/branch/collections.csv"

pub const example_files: List<(Text, Text)> = [
  ("catalog.csv", example_catalog),
  ("bays.csv", example_bays),
  ("subjects.csv", example_subjects),
]

pub const branch_files: List<(Text, Text)> = [
  ("catalog.csv", branch_catalog),
  ("bays.csv", branch_bays),
  ("subjects.csv", example_subjects),
  ("collections.csv", branch_collections),
]

pub fn with_files(files: [(Text, Text)], scene: fn()) {
  scenarios.run(main, autostart: false, files: files.map(file => (file.0[..], file.1.bytes)), scene)
}

pub fn with_example(scene: fn()) { with_files(example_files, scene) }
pub fn with_empty_disk(scene: fn()) { with_files([], scene) }

pub fn write_catalog(rows: [Text]) {
  write_file("catalog.csv", csv_of("call_number,status", rows))
}

pub fn write_bays(rows: [Text]) { write_file("bays.csv", csv_of("aisle,bay,first_book", rows)) }
pub fn write_subjects(rows: [Text]) { write_file("subjects.csv", csv_of("from,to,subject", rows)) }

pub fn write_collections(rows: [Text]) {
  write_file("collections.csv", csv_of("prefix,name", rows))
}

pub fn write_classed_collections(rows: [Text]) {
  write_file("collections.csv", csv_of("prefix,name,classed", rows))
}

pub fn saved_pages() -> List<Text?> {
  ["signs", "finder", "carts"].map(name => read_file("signs/{name}.html"))
}

test "the example's ranges" with scenarios {
  with_example(() => {
    expect run_command(command) == CommandResult {
      stdout: """
        Aisle  Bay  Books  Range           Leading subjects
        1      A        5  001 – 398       Psychology, General knowledge, Computing
        1      B        8  523 – 641.55    Food & cooking, Nature, Astronomy
        2      A        4  641.59 – 796    Food & cooking, Arts, Sport & games
        2      B        4  822 – 973       History, Literature, Travel
        3      A        4  FIC – FIC MO    Fiction
        3      B        4  FIC MU – FIC W  Fiction

        """,
    }
  })
}

test "a subject with no end matches its last word whole" with scenarios {
  with_empty_disk(() => {
    write_catalog([
      "B LINCOLN,", "B OBAMA,on loan", "BOARD BOYNTON,", "BOARD CARLE,", "FIC SMITH,", "FIC STEEL,",
      "FIC TAN,", "J B KELLER,", "J BOARD SEUSS,",
    ])
    write_bays([
      "1,A,B LINCOLN", "2,A,BOARD BOYNTON", "3,A,FIC SMITH", "4,A,J B KELLER", "4,B,J BOARD SEUSS",
    ])
    write_subjects([
      "B,,Biography",
      "FIC S,FIC S,Authors S",
      "FIC T,,Authors T",
      "J B,,Young biography",
    ])
    expect run_command(command) == CommandResult {
      stdout: """
        Aisle  Bay  Books  Range      Leading subjects
        1      A        2  B – B O    Biography
        2      A        2  BOARD
        3      A        3  FIC        Authors S
        4      A        1  J – J B K  Young biography
        4      B        1  J BO

        """,
    }
  })
}

test "listed collections may share a bay, and come in the order that staff walk them"
    with scenarios {
  with_empty_disk(() => {
    write_catalog([
      "FIC ABBOTT,",
      "FIC MORRISON,",
      "FIC MUNRO,out",
      "FIC MURAKAMI,",
      "FIC WOOLF,",
      "MYS ADAMS,",
      "MYS BEATON,",
      "MYS CHRISTIE,",
      "MYS SAYERS,",
      "J FICTION AVI,on loan",
      "J FICTION BLUME,",
      "J FICTION DAHL,",
      "001.94 SAG,",
      "398.2 GRI,",
      "523.1 HAW,",
      "940.3 TUC,",
    ])
    write_bays([
      "1,A,FIC ABBOTT",
      "1,B,FIC MURAKAMI",
      "1,B,MYS BEATON",
      "1,C,MYS CHRISTIE",
      "2,A,001.94 SAG",
      "2,B,523.1 HAW",
      "3,A,J FICTION BLUME",
    ])
    write_subjects(["398,,Folk tales", "500,599,Science", "900,999,History"])
    write_collections([
      ",Nonfiction",
      "FIC,Fiction",
      "MYS,Mysteries",
      "J FICTION,Children's fiction",
      "DVD,Films",
    ])
    expect run_command(listed_command) == CommandResult {
      stdout: """
        Aisle  Bay  Collection          Books  Range            Leading subjects
        1      A    Fiction                 3  FIC – FIC MUN
        1      B    Fiction                 2  FIC MUR – FIC W
        1      B    Mysteries               2  MYS – MYS B
        1      C    Mysteries               2  MYS C – MYS S
        2      A    Nonfiction              2  001 – 398        Folk tales
        2      B    Nonfiction              2  523 – 940        Science, History
        3      A    Children's fiction      3  J FICTION

        """,
      stderr: "shelf-signs: note: MYS ADAMS sorts before the first bay's first book and isn't "
        + "marked as on loan, so that bay's range reaches back to it (Mysteries, aisle 1, bay B)\n",
    }
  })
}

test "biographies at 92 are excepted from the numbers around them" with scenarios {
  with_empty_disk(() => {
    write_catalog([
      "001.94 SAG,", "153.42 KAH,", "398.2 GRI,", "523.1 HAW,", "914.2 BRY,", "92 ADAMS,out",
      "92 CURIE,", "092 EARHART,", "92 KELLER,", "92 LINCOLN,", "92 TUBMAN,", "920 VAS,",
      "940.3 TUC,",
    ])
    write_bays(["1,A,001.94 SAG", "1,B,523.1 HAW", "2,A,92 CURIE", "2,B,92 LINCOLN", "2,C,920 VAS"])
    write_subjects([
      "000,099,General", "150,159,Psychology", "398,,Folk tales", "92,,Lives", "900,999,History",
    ])
    write_collections([",Nonfiction", "92,Biography"])
    expect run_command(listed_command) == CommandResult {
      stdout: """
        Aisle  Bay  Collection  Books  Range                Leading subjects
        1      A    Nonfiction      3  001 – 398 except 92  General, Psychology, Folk tales
        1      B    Nonfiction      2  523 – 914            History
        2      A    Biography       4  92 – 92 K            Lives
        2      B    Biography       2  92 L – 92 T          Lives
        2      C    Nonfiction      2  920 – 940            History

        """,
    }
  })
}

test "a star takes fiction that's marked with just its author" with scenarios {
  with_empty_disk(() => {
    write_catalog([
      "ACHEBE C,",
      "B LINCOLN,",
      "BRONTE E,",
      "DVD JAWS,",
      "SMITH,",
      "SMITH J,checked out",
      "SMITHSON A,",
      "WOOLF V,",
      "641.5 ROM,",
    ])
    write_bays(["1,A,ACHEBE C", "1,B,SMITHSON A", "2,A,641.5 ROM", "2,B,B LINCOLN", "2,C,DVD JAWS"])
    write_subjects(["B,,Lives", "641,,Cooking"])
    write_collections(["*,Fiction", ",Nonfiction", "DVD,Films", "B,Biography"])
    expect run_command(listed_command) == CommandResult {
      stdout: """
        Aisle  Bay  Collection  Books  Range                      Leading subjects
        1      A    Fiction         4  A – SMITH J except DVD, B
        1      B    Fiction         2  SMITHS – W
        2      A    Nonfiction      1  641                        Cooking
        2      B    Biography       1  B – B L                    Lives
        2      C    Films           1  DVD

        """,
    }
  })
}

test "a collection with books but no bay is a mistake" with scenarios {
  with_empty_disk(() => {
    write_catalog(["001.94 SAG,", "940.3 TUC,", "DVD JAWS,out", "FIC ABBOTT,"])
    write_bays(["1,A,FIC ABBOTT", "2,A,001.94 SAG"])
    write_subjects(["900,999,History"])
    write_collections([",Nonfiction", "FIC,Fiction", "DVD,Films"])
    expect run_command(listed_command) == CommandResult {
      exit_code: 1,
      stderr: "shelf-signs: collections.csv:4: Films has books, such as DVD JAWS, "
        + "but no bay begins with one of them\n",
    }

    expect saved_pages().all(page => page is none)
  })
}

test "a book that no collection takes is a mistake" with scenarios {
  with_empty_disk(() => {
    write_catalog(["001.94 SAG,", "B LINCOLN,", "BOARD CARLE,", "FIC ABBOTT,"])
    write_bays(["1,A,FIC ABBOTT", "2,A,001.94 SAG", "2,B,B LINCOLN"])
    write_subjects(["B,,Lives"])
    write_collections([",Nonfiction", "FIC,Fiction", "B,Biography"])
    expect run_command(listed_command) == CommandResult {
      exit_code: 1,
      stderr: "shelf-signs: catalog.csv:4: no collection takes BOARD CARLE; add a row for its prefix\n",
    }

    expect saved_pages().all(page => page is none)
  })
}

test "a bay that's out of order in its collection is a mistake" with scenarios {
  with_empty_disk(() => {
    write_catalog(["001.94 SAG,", "940.3 TUC,", "FIC ABBOTT,", "FIC MORRISON,"])
    write_bays(["1,A,FIC MORRISON", "2,A,001.94 SAG", "2,B,940.3 TUC", "3,A,FIC ABBOTT"])
    write_subjects(["900,999,History"])
    write_collections([",Nonfiction", "FIC,Fiction"])
    expect run_command(listed_command) == CommandResult {
      exit_code: 1,
      stderr: "shelf-signs: bays.csv:5: FIC ABBOTT sorts before FIC MORRISON, which begins the bay "
        + "above in Fiction; list the bays in call number order\n",
    }

    expect saved_pages().all(page => page is none)
  })
}

test "the list of collections is reported and spared like the other files" with scenarios {
  with_example(() => {
    expect run_command(listed_command) == CommandResult {
      exit_code: 2,
      stderr: "shelf-signs: collections.csv: no such file or folder\n",
    }

    write_file("collections.csv", "prefix,name\n*,\n")
    expect run_command(listed_command)
      == CommandResult { exit_code: 1, stderr: "shelf-signs: collections.csv:2: name is empty\n" }
    expect saved_pages().all(page => page is none)

    write_file("carts.html", "prefix,name\n*,All\n")
    expect run_command(
      "catalog.csv bays.csv subjects.csv --collections carts.html --out ."
    ).exit_code == 2
    expect read_file("carts.html") == "prefix,name\n*,All\n"
  })
}

test "a classed collection's books take the subjects of their numbers" with scenarios {
  with_empty_disk(() => {
    write_catalog([
      "398.2 AND,", "599.7 SCH,", "J 398.2 GRI,", "J599.7 BAT,", "J 599.8 GOO,", "J 567.9 REX,",
      "J B KELLER,", "J BOARD SEUSS,", "J FIC DAHL,", "J/Fic White,", "J GRAPHIC PILKEY,",
      "DVD 599 PLA,",
    ])
    write_bays([
      "4,A,J FIC DAHL", "4,B,J 398.2 GRI", "4,C,J B KELLER", "1,A,398.2 AND", "1,B,DVD 599 PLA",
    ])
    write_subjects(["398,,Folk tales", "567.9,,Fossils", "599,,Mammals", "J 560,J 569,Dinosaurs"])
    write_classed_collections([
      ",Nonfiction,",
      "J,Children,Yes",
      "J FIC,Children's fiction,no",
      "J B,Children's lives,",
      "DVD,Films,no",
    ])
    expect run_command(listed_command) == CommandResult {
      stdout: """
        Aisle  Bay  Collection          Books  Range                Leading subjects
        4      A    Children's fiction      2  J FIC
        4      B    Children                6  J except J FIC, J B  Mammals, Folk tales, Dinosaurs
        4      C    Children's lives        1  J B – J B K
        1      A    Nonfiction              2  398 – 599            Folk tales, Mammals
        1      B    Films                   1  DVD

        """,
      stderr: "shelf-signs: note: no book has a status of on loan, "
        + "so they're all taken to be on the shelves\n",
    }
  })
}

test "Library of Congress collections may be classed too" with scenarios {
  with_empty_disk(() => {
    write_catalog([
      "E184 .A1 T35,", "QA76.73 .C15 K47,", "QB54 .S24,", "S451 .B4,", "Z250 .B74,",
      "REF E174 .D52,", "REF QA5 .M37,out", "REF QA76.15 .D5,",
    ])
    write_bays(["R,1,REF E174 .D52", "1,A,E184 .A1 T35", "1,B,QB54 .S24"])
    write_subjects(["E,,America", "Q,,Science", "QA,,Mathematics", "S,,Agriculture"])
    write_classed_collections(["*,Stacks,", "REF,Reference,yes"])
    expect run_command("{listed_command} --scheme lc") == CommandResult {
      stdout: """
        Aisle  Bay  Collection  Books  Range              Leading subjects
        R      1    Reference       3  REF                Mathematics, America
        1      A    Stacks          2  E – QA             America, Mathematics
        1      B    Stacks          3  QB – Z except REF  Science, Agriculture

        """,
    }
  })
}

test "a row that holds a whole call number leads, but the finder has the classed rows too"
    with scenarios {
  with_empty_disk(() => {
    write_catalog([
      "599 BAT,", "DVD 599 APE,", "J 599 CAT,", "J B123,", "J FIC 599,", "REF q599.7,",
    ])
    write_bays([
      "1,A,599 BAT", "2,A,DVD 599 APE", "3,A,J 599 CAT", "4,A,J FIC 599", "5,A,REF q599.7",
    ])
    write_subjects(["599,,Mammals", "J 500,J 600,Young science", "B,,Lives", "q599,,Large mammals"])
    write_classed_collections([
      ",Main,yes", "DVD,Films,no", "J,Kids,yes", "J FIC,Stories,", "REF,Desk,yes",
    ])
    expect run_command(listed_command).exit_code == 0
    lines = samples.visible_lines(read_file("signs/finder.html") else panic("the run succeeds"))
    expect lines[3..].filter(line => line.contains("|")) == [
      "599|1|A|Mammals",
      "DVD|2|A|",
      "J – J B|3|A|Young science",
      "J FIC|4|A|",
      "REF|5|A|Large mammals",
      "Subject|Aisles",
      "Large mammals|5",
      "Mammals|1, 3",
      "Young science|3",
    ]
  })
}

test "the branch example's ranges" with scenarios {
  with_files(branch_files, () => {
    expect run_command(listed_command) == CommandResult {
      stdout: """
        Aisle  Bay  Collection          Books  Range                Leading subjects
        1      A    Fiction                 2  A – E except DVD
        1      B    Fiction                 2  M – W
        1      B    Films                   1  DVD
        2      A    Nonfiction              2  001 – 398 except 92  General knowledge, Folk tales
        2      B    Nonfiction              2  523 – 940            Astronomy, History
        2      B    Biography               2  92                   General knowledge
        3      A    Children's fiction      1  J FIC
        3      B    Children                3  J except J FIC       Folk tales, Nature

        """,
    }
  })
}

test "a prefix with a comma reads as one exception" with scenarios {
  with_empty_disk(() => {
    write_catalog(["J 398.2 Gri,on loan", "J B Keller,", "J Fic Dahl,", "J Gn Bone,"])
    write_bays(["1,A,J 398.2 Gri", "1,B,J Fic Dahl", "1,C,J B Keller"])
    write_subjects(["398,,Folk tales"])
    write_classed_collections(["J,Children,yes", `"J, Fic",Stories,`, "J B,Lives,"])
    expect run_command(listed_command) == CommandResult {
      stdout: """
        Aisle  Bay  Collection  Books  Range                   Leading subjects
        1      A    Children        2  J except "J, Fic", J B  Folk tales
        1      B    Stories         1  J Fic
        1      C    Lives           1  J B

        """,
    }

    expect run_command("{listed_command} --capitals") == CommandResult {
      stdout: """
        Aisle  Bay  Collection  Books  Range                   Leading subjects
        1      A    Children        2  J except "J, FIC", J B  Folk tales
        1      B    Stories         1  J FIC
        1      C    Lives           1  J B

        """,
    }
  })
}

test "Medicine's R doesn't take a classed REF, but REF Q does" with scenarios {
  with_empty_disk(() => {
    write_catalog([
      "RA776 .B2,on loan", "REF AE5 .E5,", "REF KF156 .B5,", "REF KF240 .C6,", "REF QA5 .M3,",
      "REF RC81 .A2,", "DVD JAWS,",
    ])
    write_bays(["1,A,RA776 .B2", "2,A,REF AE5 .E5", "2,B,REF QA5 .M3", "3,A,DVD JAWS"])
    write_subjects([
      "A,,General works",
      "D,,World history",
      "DVD,,Films",
      "K,,Law",
      "Q,,Science",
      "R,,Medicine",
      "REF Q,,Science reference",
    ])
    write_classed_collections(["*,Stacks,", "REF,Reference,yes", "DVD,Films,"])
    expect run_command("{listed_command} --scheme lc") == CommandResult {
      stdout: """
        Aisle  Bay  Collection  Books  Range          Leading subjects
        1      A    Stacks          1  R – RA         Medicine
        2      A    Reference       3  REF – REF K    Law, General works
        2      B    Reference       2  REF Q – REF R  Science reference, Medicine
        3      A    Films           1  DVD            Films

        """,
    }
  })
}

test "novels from A to Z don't take a classed J, but YA takes a classed YA NF" with scenarios {
  with_empty_disk(() => {
    write_catalog([
      "AUSTEN J,",
      "WOOLF V,",
      "J 398.2 GRI,on loan",
      "J 567.9 REX,",
      "J 599.7 BAT,",
      "J 599.8 GOO,",
      "YA NF 599 LIO,",
    ])
    write_bays(["1,A,AUSTEN J", "2,A,J 398.2 GRI", "3,A,YA NF 599 LIO"])
    write_subjects([
      "A,Z,Novels",
      "398,,Folk tales",
      "599,,Mammals",
      "J 560,J 569,Dinosaurs",
      "YA,,Teens",
    ])
    write_classed_collections(["*,Fiction,", "J,Children,yes", "YA NF,Teen nonfiction,yes"])
    expect run_command(listed_command) == CommandResult {
      stdout: """
        Aisle  Bay  Collection       Books  Range           Leading subjects
        1      A    Fiction              2  A – W except J  Novels
        2      A    Children             4  J               Mammals, Folk tales, Dinosaurs
        3      A    Teen nonfiction      1  YA NF           Teens

        """,
    }
  })
}
