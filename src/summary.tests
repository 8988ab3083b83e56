import ./catalog { Book, Catalog }
import ./layout { Bay }
import ./samples { layout_of, listed_catalog, number }

// These are in shelf order.
table Collection | prefix: Str {
  numbered       | ""
  fiction        | "[Fic] "
  junior         | "J "
  junior_fiction | "J FIC "
  mystery        | "MYS "
}

type Class = Int where it == 100 or it == 200 or it == 300

data Entry { collection: Collection, class: Class, is_on_loan: Bool }

fn Entry.text(self) -> Text { "{@collection.prefix}{@class}" }
fn Entry.place(self) -> (Int, Int) { (Int(@collection), @class) }

fn stray_notes(books: [Book], firsts: [Text]) -> List<Text> {
  bays = List.filled_by(firsts.size, at => Bay {
    aisle: "{at / 2}",
    name: "{at}",
    first: number(firsts[at]),
  })

  cautions(Layout.of(Catalog.of(copy books), bays), :dewey, none)
    .filter(note => note.contains("add a row"))
}

fn stray_note(book: Str, at: Int) -> Text {
  "check that {book} is in aisle {at / 2}, bay {at}, or else add a row that begins with it"
}

test "each bay that runs into another collection is noted once, by its first such book" (
  first: Entry,
  others: List<(Entry, Bool)>,
) {
  shelf = (others + [(first, true)]).sorted_by(((entry, _)) => entry.place())
  var firsts = shelf.filter(((_, is_first)) => is_first).map(((entry, _)) => entry)
  firsts.dedup_by(entry => entry.place())

  var expected = List<Text>()
  for at, opener in firsts {
    stray = shelf.map(((entry, _)) => entry).first_where(entry => {
      not entry.is_on_loan
        and firsts.find_last_where(each => each.place() <= entry.place()) == at
        and entry.collection != opener.collection
    })

    if stray is some(entry) { expected.push(stray_note(entry.text(), at)) }
  }

  books =
    shelf.map(((entry, _)) => Book { number: number(entry.text()), is_on_loan: entry.is_on_loan })

  expect stray_notes(books, firsts.map(entry => entry.text())) == expected
}

test "a lone word has no prefix, unless it's the name of the next book's collection" {
  (shelf, stray): (List<Text>, Text?) = each(
    (["973 MCC", "SMITH", "SNOW"], none),
    (["973 MCC", "FIC"], "FIC"),
    (["E", "E SEUSS", "E WILLEMS"], none),
    (["E", "E SEUSS", "SMITH"], "SMITH"),
  )

  expect stray_notes(shelf.map(text => Book { number: number(text) }), shelf[..1])
    == if stray is some(book) { [stray_note(book, 0)] } else { [] }
}

test "with a list, early books and copies are noted within each collection, and strays aren't" {
  shelved: List<Str> = [
    "B LEE", "B LEE", "B MAY", "B MAY", "BELL", "COX", "DVD JAWS", "J 100", "J 200", "SMITH J",
  ]
  catalog = listed_catalog(["*", "B", "J"], shelved, ["ABE"])
  layout = layout_of(catalog, ["1,A,J 200", "1,B,B LEE", "2,A,COX", "2,B,B MAY"])
  early = "sorts before the first bay's first book and isn't marked as on loan, "
    + "so that bay's range reaches back to it"
  expect cautions(layout, :dewey, none) == [
    "J 100 {early} (Shelf J, aisle 1, bay A)",
    "BELL {early} (Shelf *, aisle 2, bay A)",
    "check that all 2 shelved books marked B MAY are in aisle 2, bay B",
  ]
}
