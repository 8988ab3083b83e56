// What --capitals changes, and what it doesn't.
import server/scenarios { CommandResult, run_command }
import ../main {
  command, listed_command, saved_pages, with_empty_disk, write_bays, write_catalog,
  write_classed_collections, write_collections, write_subjects,
}

test "ranges keep the files' case, unless capitals are asked for" with scenarios {
  with_empty_disk(() => {
    write_catalog([
      "641.5 Bit,", "641.5 Chi,on loan", "641.5 Cla,", "973 Zin,", "Fic Austen,", "FIC MORRISON,",
      "Fic Munro,", "fic woolf,",
    ])
    write_bays(["1,a,641.5 Bit", "1,b,641.5 Cla", "East,a,Fic Austen", "East,b,Fic Munro"])
    write_subjects(["641,,Food & cooking", "900,999,History", "Fic,,Fiction"])
    expect run_command(command) == CommandResult {
      stdout: """
        Aisle  Bay  Books  Range           Leading subjects
        1      a        2  641 – 641.5 Ch  Food & cooking
        1      b        2  641.5 Cl – 973  Food & cooking, History
        East   a        2  Fic – FIC MO    Fiction
        East   b        2  Fic Mu – fic w  Fiction

        """,
    }

    expect run_command("{command} --capitals") == CommandResult {
      stdout: """
        Aisle  Bay  Books  Range           Leading subjects
        1      a        2  641 – 641.5 CH  Food & cooking
        1      b        2  641.5 CL – 973  Food & cooking, History
        East   a        2  FIC – FIC MO    Fiction
        East   b        2  FIC MU – FIC W  Fiction

        """,
    }
  })
}

test "capitals keep their accents, and exactly stays small" with scenarios {
  with_empty_disk(() => {
    write_catalog([
      "Fic Adams,out", "Fic Garcés,", "Fic García,", "Fic Smith,", "Fic Smithson,", "Fic Zola,",
    ])
    write_bays(["1,A,Fic Adams", "1,B,Fic García", "1,C,Fic Smithson"])
    write_subjects(["FIC,,Fiction"])
    expect run_command("{command} --capitals") == CommandResult {
      stdout: """
        Aisle  Bay  Books  Range                          Leading subjects
        1      A        2  FIC – FIC GARCÉ                Fiction
        1      B        2  FIC GARCÍ – FIC SMITH exactly  Fiction
        1      C        2  FIC SMITHS – FIC Z             Fiction

        """,
    }
  })
}

test "excepted prefixes are in capitals, and except stays small" with scenarios {
  with_empty_disk(() => {
    write_catalog([
      "Austen J,", "Eliot G,on loan", "Dvd Jaws,", "j 398.2 Gri,", "j Fic Dahl,", "j Gn Bone,",
    ])
    write_bays(["1,A,Austen J", "1,B,Dvd Jaws", "2,A,j Fic Dahl", "2,B,j 398.2 Gri"])
    write_subjects(["398,,Folk tales"])
    write_classed_collections([
      "*,Fiction,",
      "j,Children,yes",
      "j Fic,Children's fiction,",
      "Dvd,Films,",
    ])
    expect run_command("{listed_command} --capitals") == CommandResult {
      stdout: """
        Aisle  Bay  Collection          Books  Range             Leading subjects
        1      A    Fiction                 2  A – E except DVD
        1      B    Films                   1  DVD
        2      A    Children's fiction      1  J FIC
        2      B    Children                2  J except J FIC    Folk tales

        """,
    }
  })
}

test "Library of Congress ranges may be in capitals too" with scenarios {
  with_empty_disk(() => {
    write_catalog(["e184 .a1,on loan", "qa76.73 .j38,", "qa76.73 .p98,", "qb43 .s3,"])
    write_bays(["1,A,e184 .a1", "1,B,qa76.73 .p98"])
    write_subjects(["E,,History", "Q,,Science"])
    expect run_command("{command} --scheme lc --capitals") == CommandResult {
      stdout: """
        Aisle  Bay  Books  Range            Leading subjects
        1      A        2  E – QA76.73 .J   History, Science
        1      B        2  QA76.73 .P – QB  Science

        """,
    }
  })
}

test "in capitals, a range from v2 to v10 doesn't read backwards" with scenarios {
  with_empty_disk(() => {
    write_catalog([
      "741.5 Oda v1,", "741.5 Oda v2,", "741.5 Oda v9,out", "741.5 Oda v10,", "741.5 Oda v.11,",
    ])
    write_bays(["1,A,741.5 Oda v1", "1,B,741.5 Oda v2", "1,C,741.5 Oda v.11"])
    write_subjects(["741.5,,Comics"])
    expect run_command("{command} --capitals") == CommandResult {
      stdout: """
        Aisle  Bay  Books  Range                           Leading subjects
        1      A        1  741 – 741.5 ODA V.1             Comics
        1      B        3  741.5 ODA V.2 – 741.5 ODA V.10  Comics
        1      C        1  741.5 ODA V.11                  Comics

        """,
    }
  })
}

test "with capitals, mistakes keep the files' case" with scenarios {
  with_empty_disk(() => {
    write_catalog(["Fic Austen,on loan", "Fic Woolf,"])
    write_bays(["1,A,Fic Brontë"])
    write_subjects(["FIC,,Fiction"])
    expect run_command("{command} --capitals") == CommandResult {
      exit_code: 1,
      stderr: "shelf-signs: bays.csv:2: Fic Brontë isn't in the catalog "
        + "(nearest: Fic Austen and Fic Woolf)\n",
    }

    write_bays(["1,A,Fic Woolf"])
    write_subjects(["Fic Woolf,Fic Austen,Fiction"])
    expect run_command("{command} --capitals") == CommandResult {
      exit_code: 1,
      stderr: "shelf-signs: subjects.csv:2: Fic Woolf – Fic Austen runs backwards\n",
    }
  })
}

// A page's ranges, and all of its text around them.
fn split_at_ranges(page: Str?) -> (List<Text>, List<Text>) {
  pieces = (page else panic("the run succeeds")).split_text("class='range").list()
  var ranges = List<Text>(), around: List<Text> = [pieces[0]]
  for piece in pieces[1..] {
    (opening, some(inside)) = piece.cut('>') else panic("a tag is closed")
    (range, some(after)) = inside.cut('<') else panic("a tag follows a range")
    ranges.push(range)
    around.push("{opening}><{after}")
  }

  (ranges, around)
}

test "capitals letter a bay alike on every page, and change nothing but the ranges" with scenarios {
  with_empty_disk(() => {
    write_catalog([
      "Abe,lost", "Austen J,", "Dvd Jaws,", "Oda v2,out", "Oda v10,", "Oda v10,", "Zola é,",
    ])
    write_bays(["East,a,Austen J", "East,b,Oda v10", "west,c,Dvd Jaws"])
    write_subjects(["Oda,,Comics"])
    write_collections(["*,Fiction", "Dvd,Films"])
    (plain, plain_pages) = (run_command(listed_command), saved_pages())
    expect plain.stderr.contains("Abe sorts") and plain.stderr.contains("marked Oda v10")
    expect run_command("{listed_command} --capitals") == CommandResult {
      stdout: """
        Aisle  Bay  Collection  Books  Range                   Leading subjects
        East   a    Fiction         3  A – ODA V.2 except DVD  Comics
        East   b    Fiction         3  ODA V.10 – Z            Comics
        west   c    Films           1  DVD

        """,
      stderr: plain.stderr,
    }

    bays: List<Text> = ["A – ODA V.2 except DVD", "ODA V.10 – Z", "DVD"]
    signs: List<Text> = ["A – Z except DVD", bays[0], bays[1], "DVD", bays[2]]
    expect saved_pages().map(page => split_at_ranges(page).0) == [signs, bays, bays]
    expect saved_pages().map(page => split_at_ranges(page).1)
      == plain_pages.map(page => split_at_ranges(page).1)
  })
}
