import ./catalog { First }
import ./inputs
import ./samples { catalog_of, first_in, listed_catalog, number, subject }
import ./subject_model { Mark, To, WordRow }

fn leading_in(books: [Text], rows: [Subject]) -> List<Text> {
  catalog = catalog_of(books)
  Subjects.of(catalog, copy rows)
    .leading(catalog, catalog.divide([First { number: number(books[0]) }])[0])
}

test "a book takes the narrowest subject, in whatever order they're listed" {
  var rows: List<Subject> = [
    subject("600", "699", "Technology"),
    subject("641", "641", "Food"),
    subject("641", "641.3", "Ingredients"),
    subject("641.5", "641.5", "Cooking"),
  ]

  if each(false, true) { rows.reverse() }
  (book, name) = each(
    ("641.013", "Ingredients"),
    ("641.4", "Food"),
    ("641.59 HAZ", "Cooking"),
    ("699.9", "Technology"),
  )

  expect leading_in([book], rows) == [name]
}

test "the three subjects with the most books lead, and ties are in shelf order" {
  rows = ["4", "3", "2", "1"].map(digit => subject("{digit}00", "{digit}99", "the {digit}00s"))
  expect leading_in(["100", "200", "300", "400", "410"], rows)
    == ["the 400s", "the 100s", "the 200s"]
}

test "rows with one name count together" {
  rows = [subject("1", "1", "Art"), subject("2", "2", "Law"), subject("3", "3", "Art")]
  expect leading_in(["1", "2 A", "2 B", "3 A", "3 B"], rows) == ["Art", "Law"]
}

test "the books that a range excepts don't count for its subjects" {
  catalog = listed_catalog(["", "92"], ["001", "92 ABE", "92 BOX", "398"])
  rows = [subject("92", "92", "Lives"), subject("398", "398", "Folk tales")]
  sections = catalog.divide([first_in(catalog, "001"), first_in(catalog, "92 ABE")])
  subjects = Subjects.of(catalog, rows)
  expect sections.map(section => subjects.leading(catalog, section).join(", "))
    == ["Folk tales", "Lives"]
}

test "books may have no subject, and a subject no books" {
  expect leading_in(["100", "300"], [subject("200", "299", "Religion")]).is_empty()
}

test "the index is in alphabetical order, whatever the case and accents" {
  rows = ["ethics", "Zoology", "Économie", "Art"].map(name => subject("1", "1", name))
  catalog = catalog_of(["1"])
  expect Subjects.of(catalog, rows).index().map(entry => copy entry.0)
    == ["Art", "Économie", "ethics", "Zoology"]
}

test "rows that end in words take the model's books, on the signs and in the finder" (
  starts: (Mark, Mark),
  ends: (List<To>, List<To>),
  others: List<Mark>,
) {
  // Most rows share a start, so that their ends have to decide.
  drawn = (ends.0 + [To.empty]).map(to => WordRow { from: starts.0, to })
    + ends.1.map(to => WordRow { from: starts.1, to })
  rows = drawn.filter(row => row.holds(row.from))
  lines = List.filled_by(rows.size, at => "{rows[at].from.text()},{rows[at].to_cell()},{at}\n")
  read = inputs.read_subjects("from,to,subject\n{lines.join("")}", :dewey)

  near = others.flat_map(other => [
    other,
    Mark { ..other, first: starts.0.first },
    Mark { ..starts.0, third: other.third },
  ])

  for book in near + [starts.0] {
    expect leading_in([book.text()], read).first()
      == subject_model.narrowest(book, rows).map(at => "{at}")

    catalog = catalog_of([book.text()])
    subjects = Subjects.of(catalog, read)
    for (name, ranges) in subjects.index() {
      row = rows[name.to_int() else panic("a subject is named for its row")]
      expect (subjects.books_in(catalog, ranges) == [Span { from: 0, to: 1 }]) == row.holds(book)
    }
  }
}

test "only Dewey's words are matched whole, and digits make a longer word" {
  (scheme, row, book, is_held) = each(
    (Scheme.dewey, "J B,", "J/B (Keller)", true),
    (Scheme.dewey, "J,", "J599.7", true),
    (Scheme.dewey, "J B,", "J B123", false),
    (Scheme.dewey, "J q,J q", "J q599.7", true),
    (Scheme.dewey, "B L6,", "B L699", true),
    (Scheme.dewey, "B L0,", "B LINCOLN", false),
    (Scheme.dewey, "FIC Че,", "FIC Чехов", false),
    (Scheme.dewey, "641.50,", "641.59", true),
    (Scheme.lc, "Q,", "QA76", true),
    (Scheme.lc, "QA76 .K,", "QA76 .K6", true),
  )

  [only] = inputs.read_subjects("from,to,subject\n{row},Any\n", scheme) else panic("one row")
  expect only.range.holds(CallNumber.read(book, scheme) else panic("a call number")) == is_held
}
