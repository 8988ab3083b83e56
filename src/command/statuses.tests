// What a book's status means.
import server/scenarios { CommandResult, read_file, run_command }
import ../main { command, with_empty_disk, write_bays, write_catalog, write_subjects }

test "a book that's overdue, due or in transit is a loan" with scenarios {
  with_empty_disk(() => {
    write_catalog([
      "973 MCC,Available",
      "FIC AARON,Overdue",
      "FIC AB,DUE 01-21-27",
      "FIC ABBEY,Checked-out",
      "FIC ABBOT,IN_TRANSIT",
      "FIC ABBOTT,Checked in",
      "FIC BROWN,",
    ])
    write_bays(["1,A,973 MCC", "2,A,FIC ABBOTT"])
    write_subjects(["900,999,History", "FIC,,Fiction"])
    expect run_command(command) == CommandResult {
      stdout: """
        Aisle  Bay  Books  Range  Leading subjects
        1      A        1  973    History
        2      A        6  FIC    Fiction

        """,
    }
  })
}

test "a status that isn't known counts as on the shelf, and is noted" with scenarios {
  with_empty_disk(() => {
    write_catalog([
      "973 MCC,", "FIC BROWN,Bindery", "FIC AARON,Display", "FIC ABBOTT,", "FIC COLE,on loan",
    ])
    write_bays(["1,A,973 MCC", "2,A,FIC ABBOTT"])
    write_subjects(["900,999,History", "FIC,,Fiction"])
    expect run_command(command) == CommandResult {
      stdout: """
        Aisle  Bay  Books  Range           Leading subjects
        1      A        2  973 – FIC AA    History, Fiction
        2      A        3  FIC AB – FIC C  Fiction

        """,
      stderr: "shelf-signs: note: 2 books are taken to be on the shelves with a status that "
        + "isn't known, such as Bindery\n"
        + "shelf-signs: note: check that FIC AARON is in aisle 1, bay A, "
        + "or else add a row that begins with it\n",
    }
  })
}

type Meaning = loan | shelf | unknown

table Status  | words: Str     | meaning: Meaning {
  on_loan     | "on loan"      | :loan
  loan        | "loan"         | :loan
  checked_out | "checked out"  | :loan
  out         | "out"          | :loan
  overdue     | "overdue"      | :loan
  in_transit  | "in transit"   | :loan
  due         | "due"          | :loan
  due_date    | "due 01 21 27" | :loan
  empty       | ""             | :shelf
  on_shelf    | "on shelf"     | :shelf
  available   | "available"    | :shelf
  just_in     | "in"           | :shelf
  checked_in  | "checked in"   | :shelf
  bindery     | "bindery"      | :unknown
  duet        | "duet scores"  | :unknown
  past_due    | "past due"     | :unknown
  in_repair   | "in repair"    | :unknown
  not_on_loan | "not on loan"  | :unknown
}

table Joiner | written: Str {
  space      | " "
  hyphen     | "-"
  underscore | "_"
  several    | " - "
}

data WrittenStatus { status: Status, joiner: Joiner, capitals: u8 }

fn WrittenStatus.text(self) -> Text {
  words = @status.words.replace(" ", @joiner.written)
  start = words.first_bytes(@capitals)
  start.upper_ascii() + words[start.size..]
}

test "every status is a loan, is on the shelf or is counted in the one note" (
  drawn: List<WrittenStatus>,
) with scenarios {
  // The file is in reverse shelf order, and its last book is on the shelf.
  rows = List.filled_by(drawn.size, at => "{drawn.size - at},{drawn[at].text()}")
  loans = drawn.count(each => each.status.meaning == :loan)
  unknown = drawn.filter(each => each.status.meaning == :unknown)
  with_empty_disk(() => {
    write_catalog(rows + ["0,"])
    write_bays(["1,A,0"])
    write_subjects(["000,099,General"])
    notes = run_command(command).stderr.lines().filter(line => line.contains("isn't known"))
    labels = read_file("signs/carts.html") else panic("the run succeeds")
    expect labels.cut_text("leave room for ").1?.cut(' ').0
      == if loans > 0 { "{loans}" } else { none }
    expect notes.size == min(unknown.size, 1)
    for note in notes {
      expect note.contains("note: {unknown.size.with_noun("book")} ")
      expect note.ends_with(" {unknown[0].text()}")
    }
  })
}
