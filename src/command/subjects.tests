// Which subjects a book takes, with and without a classed prefix.
import server/scenarios { CommandResult, read_file, run_command }
import ../main {
  command, listed_command, with_empty_disk, write_bays, write_catalog, write_classed_collections,
  write_subjects,
}
import ../samples { visible_lines }

test "of subjects that overlap, a book takes the later start, and then the later row"
    with scenarios {
  with_empty_disk(() => {
    write_catalog([
      "610 ABE,", "630 BOX,", "635.9 COX,", "641.3 DAY,out", "641.5 ELM,", "641.59 FOX,",
      "700 GAG,", "745 HAY,", "750 IVY,", "790 JOY,",
    ])
    write_bays(["1,A,610 ABE", "1,B,700 GAG"])
    write_subjects([
      "600,699,Technology", "620,639,Engineering", "630,641,Farming", "641.5,,Cooking",
      "700,709,Arts", "750,759,Arts", "745,,Crafts", "745,745,Hobbies", "790,799,Sport",
    ])
    expect run_command(command) == CommandResult {
      stdout: """
        Aisle  Bay  Books  Range      Leading subjects
        1      A        6  610 – 641  Farming, Cooking, Technology
        1      B        4  700 – 790  Arts, Hobbies, Sport

        """,
    }
  })
}

test "a subject with no end matches its last word whole" with scenarios {
  with_empty_disk(() => {
    write_catalog([
      "B LINCOLN,", "B OBAMA,on loan", "BOARD BOYNTON,", "BOARD CARLE,", "FIC SMITH,", "FIC STEEL,",
      "FIC TAN,", "J B KELLER,", "J BOARD SEUSS,",
    ])
    write_bays([
      "1,A,B LINCOLN", "2,A,BOARD BOYNTON", "3,A,FIC SMITH", "4,A,J B KELLER", "4,B,J BOARD SEUSS",
    ])
    write_subjects([
      "B,,Biography",
      "FIC S,FIC S,Authors S",
      "FIC T,,Authors T",
      "J B,,Young biography",
    ])
    expect run_command(command) == CommandResult {
      stdout: """
        Aisle  Bay  Books  Range      Leading subjects
        1      A        2  B – B O    Biography
        2      A        2  BOARD
        3      A        3  FIC        Authors S
        4      A        1  J – J B K  Young biography
        4      B        1  J BO

        """,
    }
  })
}

test "a classed collection's books take the subjects of their numbers" with scenarios {
  with_empty_disk(() => {
    write_catalog([
      "398.2 AND,", "599.7 SCH,", "J 398.2 GRI,", "J599.7 BAT,", "J 599.8 GOO,", "J 567.9 REX,",
      "J B KELLER,", "J BOARD SEUSS,", "J FIC DAHL,", "J/Fic White,", "J GRAPHIC PILKEY,",
      "DVD 599 PLA,",
    ])
    write_bays([
      "4,A,J FIC DAHL", "4,B,J 398.2 GRI", "4,C,J B KELLER", "1,A,398.2 AND", "1,B,DVD 599 PLA",
    ])
    write_subjects(["398,,Folk tales", "567.9,,Fossils", "599,,Mammals", "J 560,J 569,Dinosaurs"])
    write_classed_collections([
      ",Nonfiction,",
      "J,Children,Yes",
      "J FIC,Children's fiction,no",
      "J B,Children's lives,",
      "DVD,Films,no",
    ])
    expect run_command(listed_command) == CommandResult {
      stdout: """
        Aisle  Bay  Collection          Books  Range                Leading subjects
        4      A    Children's fiction      2  J FIC
        4      B    Children                6  J except J FIC, J B  Mammals, Folk tales, Dinosaurs
        4      C    Children's lives        1  J B – J B K
        1      A    Nonfiction              2  398 – 599            Folk tales, Mammals
        1      B    Films                   1  DVD

        """,
      stderr: "shelf-signs: note: no book has a status of on loan, "
        + "so they're all taken to be on the shelves\n",
    }
  })
}

test "Library of Congress collections may be classed too" with scenarios {
  with_empty_disk(() => {
    write_catalog([
      "E184 .A1 T35,", "QA76.73 .C15 K47,", "QB54 .S24,", "S451 .B4,", "Z250 .B74,",
      "REF E174 .D52,", "REF QA5 .M37,out", "REF QA76.15 .D5,",
    ])
    write_bays(["R,1,REF E174 .D52", "1,A,E184 .A1 T35", "1,B,QB54 .S24"])
    write_subjects(["E,,America", "Q,,Science", "QA,,Mathematics", "S,,Agriculture"])
    write_classed_collections(["*,Stacks,", "REF,Reference,yes"])
    expect run_command("{listed_command} --scheme lc") == CommandResult {
      stdout: """
        Aisle  Bay  Collection  Books  Range              Leading subjects
        R      1    Reference       3  REF                Mathematics, America
        1      A    Stacks          2  E – QA             America, Mathematics
        1      B    Stacks          3  QB – Z except REF  Science, Agriculture

        """,
    }
  })
}

test "a row that holds a whole call number leads, but the finder has the classed rows too"
    with scenarios {
  with_empty_disk(() => {
    write_catalog([
      "599 BAT,", "DVD 599 APE,", "J 599 CAT,", "J B123,", "J FIC 599,", "REF q599.7,",
    ])
    write_bays([
      "1,A,599 BAT", "2,A,DVD 599 APE", "3,A,J 599 CAT", "4,A,J FIC 599", "5,A,REF q599.7",
    ])
    write_subjects(["599,,Mammals", "J 500,J 600,Young science", "B,,Lives", "q599,,Large mammals"])
    write_classed_collections([
      ",Main,yes", "DVD,Films,no", "J,Kids,yes", "J FIC,Stories,", "REF,Desk,yes",
    ])
    expect run_command(listed_command).exit_code == 0
    lines = visible_lines(read_file("signs/finder.html") else panic("the run succeeds"))
    expect lines[3..].filter(line => line.contains("|")) == [
      "599|1|A|Mammals",
      "DVD|2|A|",
      "J – J B|3|A|Young science",
      "J FIC|4|A|",
      "REF|5|A|Large mammals",
      "Subject|Aisles",
      "Large mammals|5",
      "Mammals|1, 3",
      "Young science|3",
    ]
  })
}

test "a classed 4to isn't the class 004, and J B123 doesn't have the word B" with scenarios {
  with_empty_disk(() => {
    write_catalog([
      "004.6 NET,", "4to 641.5 COX,", "4to 759.4 MON,out", "J 599 BAT,", "J B KELLER,", "J B123,",
    ])
    write_bays(["1,A,004.6 NET", "2,A,4to 641.5 COX", "3,A,J 599 BAT", "3,B,J B123"])
    write_subjects([
      "004,,Computing", "599,,Mammals", "641,,Cooking", "750,759,Painting", "B,,Biography",
    ])
    write_classed_collections([",Nonfiction,", "4to,Quartos,yes", "J,Children,yes"])
    expect run_command(listed_command) == CommandResult {
      stdout: """
        Aisle  Bay  Collection  Books  Range      Leading subjects
        1      A    Nonfiction      1  004.6      Computing
        2      A    Quartos         2  4to        Cooking, Painting
        3      A    Children        2  J – J B K  Mammals, Biography
        3      B    Children        1  J B123

        """,
    }
  })
}

test "Medicine's R doesn't take a classed REF, but REF Q does" with scenarios {
  with_empty_disk(() => {
    write_catalog([
      "RA776 .B2,on loan", "REF AE5 .E5,", "REF KF156 .B5,", "REF KF240 .C6,", "REF QA5 .M3,",
      "REF RC81 .A2,", "DVD JAWS,",
    ])
    write_bays(["1,A,RA776 .B2", "2,A,REF AE5 .E5", "2,B,REF QA5 .M3", "3,A,DVD JAWS"])
    write_subjects([
      "A,,General works",
      "D,,World history",
      "DVD,,Films",
      "K,,Law",
      "Q,,Science",
      "R,,Medicine",
      "REF Q,,Science reference",
    ])
    write_classed_collections(["*,Stacks,", "REF,Reference,yes", "DVD,Films,"])
    expect run_command("{listed_command} --scheme lc") == CommandResult {
      stdout: """
        Aisle  Bay  Collection  Books  Range          Leading subjects
        1      A    Stacks          1  R – RA         Medicine
        2      A    Reference       3  REF – REF K    Law, General works
        2      B    Reference       2  REF Q – REF R  Science reference, Medicine
        3      A    Films           1  DVD            Films

        """,
    }
  })
}

test "novels from A to Z don't take a classed J, but YA takes a classed YA NF" with scenarios {
  with_empty_disk(() => {
    write_catalog([
      "AUSTEN J,",
      "WOOLF V,",
      "J 398.2 GRI,on loan",
      "J 567.9 REX,",
      "J 599.7 BAT,",
      "J 599.8 GOO,",
      "YA NF 599 LIO,",
    ])
    write_bays(["1,A,AUSTEN J", "2,A,J 398.2 GRI", "3,A,YA NF 599 LIO"])
    write_subjects([
      "A,Z,Novels",
      "398,,Folk tales",
      "599,,Mammals",
      "J 560,J 569,Dinosaurs",
      "YA,,Teens",
    ])
    write_classed_collections(["*,Fiction,", "J,Children,yes", "YA NF,Teen nonfiction,yes"])
    expect run_command(listed_command) == CommandResult {
      stdout: """
        Aisle  Bay  Collection       Books  Range           Leading subjects
        1      A    Fiction              2  A – W except J  Novels
        2      A    Children             4  J               Mammals, Folk tales, Dinosaurs
        3      A    Teen nonfiction      1  YA NF           Teens

        """,
    }
  })
}
