import ./catalog { Book, Catalog, First }
import ./samples { layout_of, listed_catalog, number }

// These are in shelf order.
table Collection | prefix: Str {
  numbered       | ""
  fiction        | "[Fic] "
  junior         | "J "
  junior_fiction | "J FIC "
  mystery        | "MYS "
}

type Class = Int where it == 100 or it == 200 or it == 300

data Entry { collection: Collection, class: Class, is_on_loan: Bool }

fn Entry.text(self) -> Text { "{@collection.prefix}{@class}" }
fn Entry.place(self) -> (Int, Int) { (Int(@collection), @class) }

fn notes_that_ask_for_rows(books: [Book], firsts: [Text]) -> List<Text> {
  bays = List.filled_by(firsts.size, at => Bay {
    aisle: "{at / 2}",
    name: "{at}",
    first: First { number: number(firsts[at]) },
  })

  notes(Layout.of(Catalog.of(copy books), bays), :dewey, none)
    .filter(note => note.contains("add a row"))
}

fn expected_for_one(book: Str, at: Int) -> Text {
  "check that {book} is in aisle {at / 2}, bay {at}, or else add a row that begins with it"
}

fn expected_for_several(from: Str, to: Str, at: Int) -> Text {
  "check that every book from {from} to {to} is in aisle {at / 2}, bay {at}, "
    + "or else add a row for each collection that isn't"
}

test "each bay that runs into other collections has one note, which covers them all" (
  first: Entry,
  others: List<(Entry, Bool)>,
) {
  shelf = (others + [(first, true)]).sorted_by(((entry, _)) => entry.place())
  var firsts = shelf.filter(((_, is_first)) => is_first).map(((entry, _)) => entry)
  firsts.dedup_by(entry => entry.place())

  var expected = List<Text>()
  for at, opener in firsts {
    strays = shelf.map(((entry, _)) => entry).filter(entry => {
      not entry.is_on_loan
        and firsts.find_last_where(each => each.place() <= entry.place()) == at
        and entry.collection != opener.collection
    })

    (some(from), some(to)) = (strays.first(), strays.last()) else continue
    expected.push(
      if from.collection == to.collection {
        expected_for_one(from.text(), at)
      } else {
        expected_for_several(from.text(), to.text(), at)
      }
    )
  }

  books =
    shelf.map(((entry, _)) => Book { number: number(entry.text()), is_on_loan: entry.is_on_loan })

  expect notes_that_ask_for_rows(books, firsts.map(entry => entry.text())) == expected
}

test "a lone word has no prefix, unless it's the name of the next book's collection" {
  (shelf, stray): (List<Text>, Text?) = each(
    (["973 MCC", "SMITH", "SNOW"], none),
    (["973 MCC", "FIC"], "FIC"),
    (["E", "E SEUSS", "E WILLEMS"], none),
    (["E", "E SEUSS", "SMITH"], "SMITH"),
  )

  expect notes_that_ask_for_rows(shelf.map(text => Book { number: number(text) }), shelf[..1])
    == if stray is some(book) { [expected_for_one(book, 0)] } else { [] }
}

// These are in shelf order, and their collections are mixed in it. A lone word has no prefix.
table Spine  | written: Str | collection: Str {
  history    | "900 ABE"    | ""
  lives      | "B CURIE"    | "B"
  novel      | "COX"        | ""
  picture    | "E"          | ""
  seuss      | "E SEUSS"    | "E"
  junior     | "J 599"      | "J"
  dahl       | "J FIC DAHL" | "J FIC"
  white      | "J FIC WU"   | "J FIC"
  comic      | "J GRAPHIC"  | "J"
  last_novel | "SMITH"      | ""
}

test "a note covers every other collection, even if the bay's own books come between them" {
  // Each bit says whether a book is there.
  chosen = each(1..1 << Spine.all.size)
  shelf = Spine.all.filter(spine => ((chosen >> Int(spine)) & 1) == 1)
  own = if shelf.first_items(2) == [Spine.picture, Spine.seuss] { "E" } else { shelf[0].collection }
  strays = shelf[1..].filter(spine => spine.collection != own)
  books = shelf.map(spine => Book { number: number(spine.written) })
  expect notes_that_ask_for_rows(books, [shelf[0].written])
    == match Set.of(strays.map(spine => copy spine.collection)).size {
      0 => []
      1 => [expected_for_one(strays[0].written, 0)]
      else => [expected_for_several(strays[0].written, strays[strays.size - 1].written, 0)]
    }
}

test "with a list, early books and copies are noted within each collection, and strays aren't" {
  shelved: List<Text> = [
    "B LEE", "B LEE", "B MAY", "B MAY", "BELL", "COX", "DVD JAWS", "J 100", "J 200", "SMITH J",
  ]
  catalog = listed_catalog(["*", "B", "J"], shelved, ["ABE"])
  layout = layout_of(catalog, ["1,A,J 200", "1,B,B LEE", "2,A,COX", "2,B,B MAY"])
  early = "sorts before the first bay's first book and isn't marked as on loan, "
    + "so that bay's range reaches back to it"
  expect notes(layout, :dewey, none) == [
    "J 100 {early} (Shelf J, aisle 1, bay A)",
    "BELL {early} (Shelf *, aisle 2, bay A)",
    "check that all 2 shelved books marked B MAY are in aisle 2, bay B",
  ]
}
