// How call numbers file, and where they're cut.
import server/scenarios { CommandResult, run_command, write_file }
import ../main {
  command, listed_command, with_empty_disk, write_bays, write_catalog, write_classed_collections,
  write_subjects,
}

test "Library of Congress numbers are an option" with scenarios {
  with_empty_disk(() => {
    write_file("catalog.csv", "call_number\nREF E184 .A1\nREF E99 .C5\n")
    write_bays(["1,A,REF E99 .C5", "1,B,REF E184 .A1"])
    write_subjects(["900,999,History"])
    expect run_command("{command} --scheme lc").stdout.contains("REF – REF E99\n")
    expect run_command(command).exit_code == 1
  })
}

test "a year after a point and a space isn't part of a Cutter number" with scenarios {
  with_empty_disk(() => {
    write_catalog(["B L6991,", "B L699. 2019,", "B L699 2020,on loan", "J q599.7,", "J q599.64,"])
    write_bays(["1,A,B L699. 2019", "1,B,B L6991", "2,A,J q599.64", "2,B,J q599.7"])
    write_subjects(["B,,Biography", "J,,Children"])
    expect run_command(command) == CommandResult {
      stdout: """
        Aisle  Bay  Books  Range            Leading subjects
        1      A        2  B – B L699 2020  Biography
        1      B        1  B L6991          Biography
        2      A        1  J – J q599.6     Children
        2      B        1  J q599.7         Children

        """,
    }
  })
}

test "three digits that are joined to a later word aren't cut, unless a class is before them"
    with scenarios {
  with_empty_disk(() => {
    write_catalog([
      "641.5 S649,",
      "641.5 S712,",
      "B L699,",
      "B L736,",
      "B M4567,",
      "B M5,",
      "J q398.2 GRI,",
      "J q599.7 BAT,on loan",
      "J q641.5 COO,",
      "J q973 ZIN,",
    ])
    write_bays([
      "1,A,641.5 S649", "1,B,641.5 S712", "2,A,B L699", "2,B,B L736", "2,C,B M5",
      "3,A,J q398.2 GRI", "4,A,J q641.5 COO",
    ])
    write_subjects(["641,,Cooking", "B,,Biography", "J,,Children"])
    expect run_command(command) == CommandResult {
      stdout: """
        Aisle  Bay  Books  Range            Leading subjects
        1      A        1  641 – 641.5 S6   Cooking
        1      B        1  641.5 S7         Cooking
        2      A        1  B – B L699       Biography
        2      B        2  B L736 – B M4    Biography
        2      C        1  B M5             Biography
        3      A        2  J – J q599       Children
        4      A        2  J q641 – J q973  Children

        """,
    }
  })
}

test "an end keeps the catalog's punctuation, and its brackets are closed" with scenarios {
  with_empty_disk(() => {
    write_catalog([
      "641/.49 ABE,", "641. 5 COX,out", "641.5/945 HAZ,", "[Fic] Oakes,", "[Fic] O'Brien,",
      "[Fic] Ochs,", "J FIC (Avi),", "J FIC (Blume),",
    ])
    write_bays([
      "1,A,641/.49 ABE", "1,B,641.5/945 HAZ", "2,A,[Fic] Oakes", "2,B,[Fic] Ochs",
      "3,A,J FIC (Avi)", "3,B,J FIC (Blume)",
    ])
    write_subjects(["641,,Cooking", "FIC,,Fiction", "J,,Children"])
    expect run_command(command) == CommandResult {
      stdout: """
        Aisle  Bay  Books  Range              Leading subjects
        1      A        2  641 – 641. 5 C     Cooking
        1      B        1  641.5/9            Cooking
        2      A        2  [Fic] – [Fic] O'B  Fiction
        2      B        1  [Fic] Oc           Fiction
        3      A        1  J FIC – J FIC (A)  Children
        3      B        1  J FIC (B)          Children

        """,
    }
  })
}

test "B L500 to B L52 is signed B L5, and a Cutter number after J q599.7 may be cut"
    with scenarios {
  with_empty_disk(() => {
    write_catalog(["B L49,", "B L500,", "B L52,out", "B L6,", "J q599.7 S649,", "J q599.7 S712,"])
    write_bays(["1,A,B L49", "1,B,B L500", "1,C,B L6", "2,A,J q599.7 S649", "2,B,J q599.7 S712"])
    write_subjects(["B,,Biography", "J,,Children"])
    expect run_command(command) == CommandResult {
      stdout: """
        Aisle  Bay  Books  Range            Leading subjects
        1      A        1  B – B L4         Biography
        1      B        2  B L5             Biography
        1      C        1  B L6             Biography
        2      A        1  J – J q599.7 S6  Children
        2      B        1  J q599.7 S7      Children

        """,
    }
  })
}

test "v10 files after v2, and a bay can begin with it" with scenarios {
  with_empty_disk(() => {
    write_catalog([
      "741.5 ODA v10,",
      "741.5 ODA v1,",
      "741.5 ODA v.3,",
      "741.5 ODA v100,",
      "741.5 ODA v2,",
      "741.5 ODA v9,on loan",
      "741.5 ODA v11,",
    ])
    write_bays(["1,A,741.5 ODA v1", "1,B,741.5 ODA v10"])
    write_subjects(["741.5,,Comics"])
    expect run_command(command) == CommandResult {
      stdout: """
        Aisle  Bay  Books  Range                           Leading subjects
        1      A        4  741 – 741.5 ODA v9              Comics
        1      B        3  741.5 ODA v10 – 741.5 ODA v100  Comics

        """,
    }
  })
}

test "digits that are joined to NO or BOOK are a volume, but not to a capital V" with scenarios {
  with_empty_disk(() => {
    write_catalog([
      "823 V6,",
      "823 V531,",
      "823 V7,on loan",
      "FIC RIORDAN Book10,",
      "FIC RIORDAN book2,",
      "FIC RIORDAN book1,",
      "MAG TIME no12,",
      "MAG TIME NO3,",
    ])
    write_bays([
      "1,A,823 V531",
      "1,B,823 V6",
      "2,A,FIC RIORDAN book1",
      "2,B,FIC RIORDAN Book10",
      "3,A,MAG TIME NO3",
      "3,B,MAG TIME no12",
    ])
    write_subjects(["823,,Novels", "FIC,,Fiction", "MAG,,Magazines"])
    expect run_command(command) == CommandResult {
      stdout: """
        Aisle  Bay  Books  Range                    Leading subjects
        1      A        1  823 – 823 V5             Novels
        1      B        2  823 V6 – 823 V7          Novels
        2      A        2  FIC – FIC RIORDAN book2  Fiction
        2      B        1  FIC RIORDAN Book10       Fiction
        3      A        1  MAG – MAG TIME NO3       Magazines
        3      B        1  MAG TIME no12            Magazines

        """,
    }
  })
}

test "Library of Congress numbers have the same volumes, and Q takes QA" with scenarios {
  with_empty_disk(() => {
    write_catalog([
      "Q175 .K95,",
      "QA76.6 .K6 v10,",
      "QA76.6 .K6 v2,",
      "QA76.6 .K6 v1,on loan",
      "QB43 .S2,",
    ])
    write_bays(["1,A,Q175 .K95", "1,B,QA76.6 .K6 v10"])
    write_subjects(["Q,,Science"])
    expect run_command("{command} --scheme lc") == CommandResult {
      stdout: """
        Aisle  Bay  Books  Range                Leading subjects
        1      A        3  Q – QA76.6 .K6 v2    Science
        1      B        2  QA76.6 .K6 v10 – QB  Science

        """,
    }
  })
}

test "a Dewey class after MP3 has its decimals, however it's written" with scenarios {
  with_empty_disk(() => {
    write_catalog([
      "\"MP3 641,3 ABE\",",
      "\"MP3 641,49 BIT\",on loan",
      "\"MP3 641,5 COX\",",
      "MP3 641.5/945 DEL,",
      "MP3 641.55 EVA,",
      "MP3 J641.3 FOX,",
      "MP3 J641.49 GAG,on loan",
      "MP3 J641.5 HAY,",
    ])
    write_bays([
      "1,A,\"MP3 641,3 ABE\"",
      "2,A,\"MP3 641,5 COX\"",
      "2,B,MP3 641.5/945 DEL",
      "3,A,MP3 J641.3 FOX",
      "3,B,MP3 J641.5 HAY",
    ])
    write_subjects(["641,,Cooking"])
    write_classed_collections(["MP3,Audiobooks,yes"])
    expect run_command(listed_command) == CommandResult {
      stdout: """
        Aisle  Bay  Collection  Books  Range                   Leading subjects
        1      A    Audiobooks      2  MP3 – MP3 641,4         Cooking
        2      A    Audiobooks      2  MP3 641,5 – MP3 641.55  Cooking
        2      B    Audiobooks      1  MP3 641.5/9             Cooking
        3      A    Audiobooks      2  MP3 J – MP3 J641.4
        3      B    Audiobooks      1  MP3 J641.5

        """,
    }
  })
}

test "a Library of Congress class may follow 4to or 14DAY, but ML3 is one" with scenarios {
  with_empty_disk(() => {
    write_catalog([
      "4to QA5 .A1,",
      "4to QA9 .B2,on loan",
      "4to QA76 .C3,",
      "4to QA300 .D4,on loan",
      "14DAY QA76.4 .E5,",
      "14DAY QA76.45 .F6,out",
      "14DAY QA76.5 .G7,",
      "ML3 B25,",
      "ML3 B3,",
    ])
    write_bays([
      "1,A,4to QA5 .A1",
      "2,A,4to QA76 .C3",
      "3,A,14DAY QA76.4 .E5",
      "3,B,14DAY QA76.5 .G7",
      "4,A,ML3 B25",
      "4,B,ML3 B3",
    ])
    write_subjects(["ML,,Music", "QA,,Mathematics"])
    write_classed_collections(["4to,Quartos,yes", "14DAY,Short loans,yes", "*,Stacks,"])
    expect run_command("{listed_command} --scheme lc") == CommandResult {
      stdout: """
        Aisle  Bay  Collection   Books  Range                 Leading subjects
        1      A    Quartos          2  4to – 4to QA9         Mathematics
        2      A    Quartos          2  4to QA76 – 4to QA300  Mathematics
        3      A    Short loans      2  14DAY – 14DAY QA76.4  Mathematics
        3      B    Short loans      1  14DAY QA76.5          Mathematics
        4      A    Stacks           1  M – ML3 B2            Music
        4      B    Stacks           1  ML3 B3                Music

        """,
    }
  })
}

test "bays after REF 4to are in order by their classes, with no list" with scenarios {
  with_empty_disk(() => {
    write_catalog([
      "REF 4to QA9 .B2,",
      "REF 4to QA30 .A1,on loan",
      "REF 4to QA76 .C3,",
      "REF 4to QA300 .D4,",
    ])
    write_bays(["1,A,REF 4to QA9 .B2", "1,B,REF 4to QA76 .C3"])
    write_subjects(["REF,,Reference"])
    expect run_command("{command} --scheme lc") == CommandResult {
      stdout: """
        Aisle  Bay  Books  Range                         Leading subjects
        1      A        2  REF – REF 4to QA30            Reference
        1      B        2  REF 4to QA76 – REF 4to QA300  Reference

        """,
    }
  })
}
