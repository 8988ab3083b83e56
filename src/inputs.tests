import ./samples { catalog_of, collections_of, listed_catalog }
import ./sheet { Mistakes }

fn mistakes(action: fn() fails Mistakes) -> List<Text> {
  action() catch found { return found.list.map(each => "{each.line}: {each.message}") }
  []
}

fn catalog_mistakes(text: Str) -> List<Text> {
  mistakes(() => { _ = read_catalog(text, :dewey) })
}

fn bay_mistakes(rows: Str) -> List<Text> {
  books = catalog_of(["100 ABE", "200 BOX", "300 COX", "900 DAY"])
  mistakes(() => { _ = read_bays("aisle,bay,first_book\n{rows}", :dewey, books) })
}

test "a spreadsheet's export is read, with its other columns and blank rows" {
  text = "\u{feff}Title;Call Number;Status\r\n\"Soup; stew\";641.8 ;On Loan\r\n;;\r\nPi;516;in\r\n"
  expect read_catalog(text, :dewey).catalog.books
      .map(book => (copy book.number.text, book.is_on_loan))
    == [("516", false), ("641.8", true)]
}

test "other columns are ignored, whatever their headings" {
  expect catalog_mistakes("call_number,note,Note\n641,a,b\n").is_empty()
  expect catalog_mistakes("Author, last, first;call_number\nAbe;641\n").is_empty()
}

test "blank rows are skipped, even above the headings or with too few cells" {
  expect catalog_mistakes("{each("", ";", " ")}\ncall_number;title\n641;Soup\n \n").is_empty()
  expect catalog_mistakes("\n\nnumber\n641\n") == ["3: no column is headed call_number"]
}

test "a row with too few cells doesn't hide the mistakes below it" {
  expect catalog_mistakes("call_number,title\n641\n???,Odd\n")
    == ["2: a row has a different number of cells than the header", "3: ??? isn't a call number"]
}

test "a loan's status may have extra spaces, but no other words" {
  loan = each("on loan", "Loan", " CHECKED  OUT ", "out")
  other = each("", "on shelf", "outsize", "not on loan")
  books = read_catalog("call_number,status\n1,{loan}\n2,{other}\n", :dewey).catalog.books
  expect books.map(book => book.is_on_loan) == [true, false]
}

test "a status that's only hyphens is empty, and a catalog needn't have any" {
  text = each("call_number,status\n1,--\n", "call_number\n1\n")
  expect read_catalog(text, :dewey).unknown is none
}

test "cells may be separated by commas, semicolons, tabs or bars" {
  text = "call_number,status\n641,out\n".replace(",", each(",", ";", "\t", "|"))
  expect read_catalog(text, :dewey).catalog.books
      .map(book => (copy book.number.text, book.is_on_loan))
    == [("641", true)]
}

test "a mistake's line counts blank rows, and the lines inside a cell" {
  expect catalog_mistakes("call_number,title\n\n641,\"Soup\nand stew\"\n,\n???,Odd\n")
    == ["6: ??? isn't a call number"]
}

test "every book that can't be placed is reported" {
  expect catalog_mistakes("call_number,title\n,Emma\n641,Soup\n???,Odd\n")
    == ["2: call_number is empty", "4: ??? isn't a call number"]
}

test "a file needs its headings and a row" {
  expect catalog_mistakes(each("", "641.5\n")) == ["1: no column is headed call_number"]
  expect catalog_mistakes("call_number\n") == ["1: no rows follow the headings"]
}

test "a row that isn't CSV is reported" {
  expect catalog_mistakes("call_number\n641\nFIC SMITH, J\n")
    == ["3: a row has a different number of cells than the header"]
}

test "a first book has to be in the catalog" {
  expect bay_mistakes("1,1,050\n1,2,200 BOZ\n1,3,999\n") == [
    "2: 050 isn't in the catalog (nearest: 100 ABE)",
    "3: 200 BOZ isn't in the catalog (nearest: 200 BOX and 300 COX)",
    "4: 999 isn't in the catalog (nearest: 900 DAY)",
  ]
}

test "one bay out of order is one mistake" {
  expect bay_mistakes("1,1,900 DAY\n1,2,200 BOX\n1,3,300 COX\n") == [
    "3: 200 BOX sorts before 900 DAY, which begins the bay above; "
      + "list the bays in call number order",
  ]
}

test "two bays can't share a first book or a name" {
  expect bay_mistakes("1,1,100 ABE\n1,2,100.0 abe\n1,2,200 BOX\n2,2,300 COX\n") == [
    "3: the bay above also begins with 100.0 abe, so no range can tell them apart; "
      + "list them as one bay, such as 3-4",
    "4: aisle 1 already has a bay 2",
  ]
}

test "a subject with no end covers all that begins with its start" {
  rows = read_subjects("from,to,subject\n500,599,Science\n641.5,,Cooking\n", :dewey)
  expect rows.map(row => "{row.range}: {row.name}") == ["500 – 599: Science", "641.5: Cooking"]
}

test "a subject needs a name, and a range that runs forwards" {
  text = "from,to,subject\n599,500,Science\n641,,\n"
  expect mistakes(() => { _ = read_subjects(text, :dewey) })
    == ["2: 599 – 500 runs backwards", "3: subject is empty"]
}

test "subjects whose ends are under another heading are refused" {
  expect mistakes(() => {
    _ = read_subjects("from,through,subject\n500,599,Science\n", :dewey)
  }) == ["1: no column is headed to"]
}

table Heading | written: Str {
  empty       | ""
  note        | "Note"
  author      | "Author, last, first"
  shelf       | "Shelf | bay; floor"
}

type BlankCells = Int where 0 <= it <= 6

// A line of a file, with the blank lines above it.
data Padded { blanks: List<BlankCells>, is_spaced: Bool }

fn Padded.text(self, cells: [Str], separator: Str) -> Text {
  gap = if @is_spaced { " " } else { "" }
  quoted = cells.map(cell => if cell.contains(separator) { "\"{cell}\"" } else { copy cell })
  @blanks.map(size => "{gap}{separator.repeat(size)}\n").join("") + quoted.join(separator) + "\n"
}

test "blank rows and other columns change no book, and no mistake but for its line" (
  others: (List<Heading>, List<Heading>),
  lines: (Padded, Padded, Padded),
) {
  separator = each(",", ";", "\t", "|")
  (left, right) = (others.0.map(other => other.written), others.1.map(other => other.written))
  text = lines.0.text(left + ["Status", "Call number"] + right, separator)
    + lines.1.text(left + ["out", "641"] + right, separator)
  expect read_catalog(text, :dewey).catalog.books
      .map(book => (copy book.number.text, book.is_on_loan))
    == [("641", true)]

  mistaken = text + lines.2.text(left + ["out", "???"] + right, separator)
  expect catalog_mistakes(mistaken) == ["{mistaken.count("\n")}: ??? isn't a call number"]
}

test "columns beside a lone call_number are ignored, with or without headings" (
  others: (List<Heading>, List<Heading>),
  lines: (Padded, Padded),
) {
  // A file of one column doesn't show its separator, so it's read with commas.
  separator = if others.0.is_empty() and others.1.is_empty() {
    ","
  } else {
    each(",", ";", "\t", "|")
  }

  has_headings = each(false, true)
  [left, right] = [others.0, others.1].map(side => {
    side.map(other => if has_headings { other.written } else { "" })
  }) else panic("there are two sides")

  remarks = left.map(_ => "worn"[..]) + ["FIC LEE"] + right.map(_ => "signed"[..])
  text = lines.0.text(left + ["call_number"] + right, separator) + lines.1.text(remarks, separator)
  expect read_catalog(text, :dewey).catalog.books.map(book => copy book.number.text) == ["FIC LEE"]
}

test "in a file of one column, a lone semicolon is a mistake and not a blank row" {
  expect catalog_mistakes("call_number\n;\nFIC LEE\n") == ["2: ; isn't a call number"]
}

test "a tab is only a space in a file that has no columns between tabs" {
  text = each(
    "call_number\nFIC\tLEE\n",
    "call\tnumber\nFIC\tLEE\n",
    "call_number\t\t,note\nFIC\tLEE,worn\n",
  )

  expect read_catalog(text, :dewey).catalog.books.map(book => copy book.number.text) == ["FIC LEE"]
}

test "a column that's used can't be there twice" {
  expect catalog_mistakes("call_number,status,{each("Call Number", "Status")}\n1,2,3\n")
    == ["1: two columns have the same name"]
}

fn collection_mistakes(text: Str) -> List<Text> {
  mistakes(() => { _ = read_collections(text, :dewey) })
}

test "collections are read like the other files, and needn't say which are classed" {
  file =
    read_collections("Name;Prefix;Classed\nKids; J  fic ;YES\n;;\nAdult;;No\nRest;*;\n", :dewey)
  expect file.collections.rows.map(row => "{row.prefix}|{row.name}|{row.is_classed}")
    == ["J fic|Kids|true", "|Adult|false", "*|Rest|false"]
  expect file.lines == [2, 4, 5]
  expect not read_collections("prefix,name\nJ,Kids\n", :dewey).collections.rows[0].is_classed
  expect collection_mistakes("name\nKids\n") == ["1: no column is headed prefix"]
}

test "every mistake in the collections is reported" {
  expect collection_mistakes("prefix,name,classed\nJ,,\nB,Lives,y\n**,All,\n-,Dash,\nj.,Kids,\n")
    == [
      "2: name is empty",
      "3: classed is y, but has to be yes, no or empty",
      "4: the prefix ** is only punctuation",
      "5: the prefix - is only punctuation",
      "6: this prefix files like the one on line 2",
    ]
}

test "no two prefixes may file alike" {
  (first, second) = each(("", ""), ("*", "*"), ("92", "092.0"), ("J FIC", "[J/Fíc]"))
  expect collection_mistakes("prefix,name\n{first},One\nJ,Two\n{second},Three\n")
    == ["4: this prefix files like the one on line 2"]
}

test "each book gets its collection, and every one that no row takes is reported" {
  collections = collections_of(["B", ""])
  books = read_catalog("call_number\nB LEE\n641\n", :dewey, collections).catalog.books
  expect books.map(book => book.collection) == [1, 0]
  expect mistakes(() => {
    _ = read_catalog("call_number\nBOARD\n641\nJ 5\n", :dewey, collections)
  })
    == [
      "2: no collection takes BOARD; add a row for its prefix",
      "4: no collection takes J 5; add a row for its prefix",
    ]
}

fn listed_bay_mistakes(rows: Str) -> List<Text> {
  catalog = listed_catalog(["J", "DVD", "", "B"], ["100", "200", "B LEE", "J 100"], ["J 200"])
  mistakes(() => {
    bays = read_bays("aisle,bay,first_book\n{rows}", :dewey, catalog)
    check_collections_have_bays(catalog, bays, [2, 3, 5, 6])
  })
}

test "collections may be interleaved and share a bay, and one with no books needs none" {
  expect listed_bay_mistakes("1,A,J 100\n1,A,100\n1,B,J 200\n1,B,B LEE\n2,A,200\n").is_empty()
}

test "a row is checked against the others of its own collection" {
  expect listed_bay_mistakes("1,A,J 200\n1,A,100\n1,B,J 100\n1,B,100\n1,A,200\n1,C,YA 5\n") == [
    "4: J 100 sorts before J 200, which begins the bay above in Shelf J; "
      + "list the bays in call number order",
    "5: the bay above in Main also begins with 100, so no range can tell them apart; "
      + "list them as one bay, such as 3-4",
    "6: aisle 1 already has a bay A in Main",
    "7: YA 5 isn't in the catalog (nearest: J 200)",
  ]
}

test "each collection that has books but no bay is reported on its own line" {
  expect listed_bay_mistakes("1,A,100\n") == [
    "2: Shelf J has books, such as J 100, but no bay begins with one of them",
    "6: Shelf B has books, such as B LEE, but no bay begins with one of them",
  ]
}
