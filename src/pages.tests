import ./bay { Bay }
import ./range { Range }
import ./samples { catalog_of, first_in, layout_of, listed_catalog, number, subject, visible_lines }
import ./subject_model { Bound, Name, Row }

// Aisle 1 has two stretches, and its name needs escaping.
fn library() -> (Layout, Subjects) {
  catalog = catalog_of(
    ["100 ABE", "641.5", "641.52 COX", "641.8 DAY", "641.8 DAY", "900 ELM", "REF 030 WOR"],
    ["641.9 FOX"],
  )

  bays: List<Str> = ["<1>,A,100 ABE", "2,A,641.52 COX", "2,B,641.8 DAY", "<1>,B,REF 030 WOR"]
  rows = [
    subject("900", "900", "History"),
    subject("641", "641", "Food & drink"),
    subject("200", "200", "Religion"),
  ]

  (layout_of(catalog, bays), Subjects.of(catalog, rows))
}

test "each aisle has one sign, with its ranges, leading subjects and bays" {
  (layout, subjects) = library()
  expect visible_lines(signs(layout, subjects).text()) == [
    "Aisle &lt;1&gt;",
    "100 – 641.5 exactly",
    "Food &amp; drink",
    "Bay A: 100 – 641.5 exactly",
    "REF",
    "Bay B: REF",
    "Aisle 2",
    "641.52 – 900",
    "Food &amp; drink · History",
    "Bay A: 641.52",
    "Bay B: 641.8 – 900",
  ]
}

test "the finder lists bays by call number, and the subjects that have books by name" {
  (layout, subjects) = library()
  expect visible_lines(finder(layout, subjects).text()) == [
    "Desk finder",
    "By call number",
    "Call numbers|Aisle|Bay|Leading subjects",
    "100 – 641.5 exactly|&lt;1&gt;|A|Food &amp; drink",
    "641.52|2|A|Food &amp; drink",
    "641.8 – 900|2|B|Food &amp; drink · History",
    "REF|&lt;1&gt;|B|",
    "By subject",
    "Subject|Aisles",
    "Food &amp; drink|&lt;1&gt;, 2",
    "History|2",
  ]
}

test "the signs and the finder say that 920 isn't in a range that ends at 92" {
  expect not Range { start: number("001"), end: number("92") }.holds(number("920"))
  (layout, subjects) = library()
  printed = each(signs(layout, subjects), finder(layout, subjects))
  expect printed.text().contains("92 doesn’t include 920")
}

test "each bay has a cart label, which counts its loans and the copies at its ends" {
  lines = visible_lines(cart_labels(library().0).text())
  expect lines.chunks(5).map(label => label.join(" / ")) == [
    "Aisle &lt;1&gt;, bay A / 100 – 641.5 exactly / First: 100 ABE / Last: 641.5 / 2 books",
    "Aisle 2, bay A / 641.52 / First: 641.52 COX / Last: 641.52 COX / 1 book",
    "Aisle 2, bay B / 641.8 – 900 / First: 641.8 DAY (all 2) / Last: 900 ELM"
      + " / 4 books, leave room for 1 on loan",
    "Aisle &lt;1&gt;, bay B / REF / First: REF 030 WOR / Last: REF 030 WOR / 1 book",
  ]
}

// The lives sort among aisle 1's numbers but stand in aisle 2, and there are no DVDs.
fn listed_library() -> (Layout, Subjects) {
  catalog = listed_catalog(
    ["<J>", "DVD", "", "92"],
    ["001", "92 ABE", "398", "500", "900", "J 100"],
    ["92 BOX"],
  )

  rows = [subject("92", "92", "Lives"), subject("500", "500", "Science")]
  bays: List<Str> = ["2,A,92 ABE", "1,A,001", "1,A,J 100", "1,B,500", "2,A,900"]
  (layout_of(catalog, bays), Subjects.of(catalog, rows))
}

fn sheets(layout: Layout, subjects: Subjects) -> List<Text> {
  signs(layout, subjects).text().split_text("<section").map(sheet => "<body><section{sheet}")[1..]
}

test "each stretch of a listed collection has its own sheet, aisle by aisle" {
  (layout, subjects) = listed_library()
  expect sheets(layout, subjects).map(sheet => visible_lines(sheet).join(" / ")) == [
    "Aisle 2 / Shelf 92 / 92 / Lives / Bay A: 92",
    "Aisle 2 / Main / 900 / Bay A: 900",
    "Aisle 1 / Main / 001 – 500 except 92 / Science / Bay A: 001 – 398 except 92 / Bay B: 500",
    "Aisle 1 / Shelf &lt;J&gt; / J / Bay A: J",
  ]
}

test "the finder lists bays under their collections, and no aisle for a book that it excepts" {
  (layout, subjects) = listed_library()
  expect visible_lines(finder(layout, subjects).text())[3..] == [
    "Shelf &lt;J&gt;",
    "J|1|A|",
    "Main",
    "001 – 398 except 92|1|A|",
    "500|1|B|Science",
    "900|2|A|",
    "Shelf 92",
    "92|2|A|Lives",
    "By subject",
    "Subject|Aisles",
    "Lives|2",
    "Science|1",
  ]
}

test "labels follow the bays' file, and name their collections" {
  lines = visible_lines(cart_labels(listed_library().0).text())
  expect lines.chunks(6).map(label => label.join(" / "))[..3] == [
    "Aisle 2, bay A / Shelf 92 / 92 / First: 92 ABE / Last: 92 BOX"
      + " / 2 books, leave room for 1 on loan",
    "Aisle 1, bay A / Main / 001 – 398 except 92 / First: 001 / Last: 398 / 2 books",
    "Aisle 1, bay A / Shelf &lt;J&gt; / J / First: J 100 / Last: J 100 / 1 book",
  ]
}

test "except is explained just where it's used" {
  (layout, subjects) = listed_library()
  expect sheets(layout, subjects).map(sheet => sheet.contains("“except”"))
    == [false, false, true, false]
  expect finder(layout, subjects).text().contains("“except”")
  expect not finder(library().0, library().1).text().contains("except")
}

type Aisle = Int where 1 <= it <= 3

// A book that comes with an aisle begins a bay there, and so does the very first one.
fn shelve(books: [(Bound, Aisle?)]) -> List<(Aisle, List<Bound>)> {
  var bays = List<(Aisle, List<Bound>)>()
  for copies in books
      .sorted_by(book => book.0.thousandths())
      .chunks_by(book => book.0.thousandths()) {
    aisle = copies[0].1
    if bays.is_empty() or aisle is not none { bays.push((aisle else 1, [])) }
    bays[bays.size - 1].1.append(copies.map(book => copy book.0))
  }

  bays
}

// The finder's lines for its subjects. Aisles are in the order that the call numbers reach them.
fn lines_by_subject(bays: [(Aisle, List<Bound>)], rows: [Row]) -> List<Text> {
  var lines = List<Text>()
  for name in Name.all {
    found =
      bays.filter(bay => rows.any(row => row.name == name and bay.1.any(book => row.holds(book))))
    aisles = Set.of(bays.map(bay => bay.0)).keys().filter(aisle => found.any(bay => bay.0 == aisle))
    if not aisles.is_empty() {
      lines.push("{name.printed}|{aisles.map(aisle => "{aisle}").join(", ")}")
    }
  }

  lines
}

test "the finder's subjects are the model's" (
  book: Bound,
  others: List<(Bound, Aisle?)>,
  drawn: List<Row>,
) {
  books = others + [(book, none)]
  (shelves, rows) = (shelve(books), drawn.filter(row => row.runs_forwards()))
  catalog = catalog_of(books.map(each => each.0.text()))
  bays = shelves.map(((aisle, held)) => Bay {
    aisle: "{aisle}",
    name: "A",
    first: first_in(catalog, held[0].text()),
  })

  subjects =
    Subjects.of(catalog, rows.map(row => subject(row.from.text(), row.to.text(), row.name.printed)))
  lines = visible_lines(finder(Layout.of(catalog, bays), subjects).text())[3..]
  expect lines[..bays.size].map(line => copy (line.cut_last('|').1 else ""))
    == shelves.map(bay => subject_model.leading(bay.1, rows).join(" · "))
  expect lines[bays.size + 2..] == lines_by_subject(shelves, rows)
}
