import ./model
import ./samples { catalog_of, first_in, listed_catalog }

fn divided(catalog: Catalog, firsts: [Str]) -> List<Text> {
  catalog.divide(firsts.map(text => first_in(catalog, text))).map(section => "{section}")
}

fn ranges(books: [Text], firsts: [Str]) -> List<Text> { divided(catalog_of(books), firsts) }

test "an unsorted catalog is divided at each first book" {
  expect ranges(["641.52 COX", "FIC ABE", "005.1 KNU", "641.49 FOX"], ["005.1 KNU", "641.52 COX"])
    == ["005 – 641.4", "641.5 – FIC"]
}

test "books before the very first one are in the first range" {
  expect ranges(["001 ABE", "200 BOX", "300 COX"], ["200 BOX", "300 COX"]) == ["001 – 200", "300"]
}

test "copies of a call number stay together, however they're written" {
  expect ranges(["641.4", "641.50", "641.5", "641.500"], ["641.4", "641.5"])
    == ["641 – 641.4", "641.5"]
}

test "each book is in its own range and no other, as a reader sees the text" (
  shelf: List<(model.Code, Bool)>,
) {
  firsts = model.first_books(shelf)
  texts = shelf.map(((code, _)) => code.text())
  catalog = catalog_of(texts)
  sections = catalog.divide(firsts.map(code => first_in(catalog, code.text())))
  for (code, _) in shelf {
    for at, section in sections {
      expect model.is_in_range(code, "{section}") == (at == model.bay_of(code, firsts))
    }
  }
}

test "in capitals too, each book is in its own range and no other, as a reader sees the text" (
  drawn: List<(model.Code, Bool)>,
) {
  // Each book comes with a tenth volume, so that many ranges have to end in a volume.
  shelf = drawn + drawn.map(((code, is_first)) => (model.Code { ..code, volume: 10 }, not is_first))
  firsts = model.first_books(shelf)
  texts = shelf.map(((code, _)) => code.text().lower_ascii().replace("v.", "v"))
  catalog = catalog_of(texts)
  for at, section in catalog.divide(firsts.map(code => first_in(catalog, code.text()))) {
    // The model knows a volume only as v.10, and reads V10 as a Cutter number.
    printed = "{section.in_capitals()}".replace("V.", "v.")
    for (code, _) in shelf {
      expect model.is_in_range(code, printed) == (at == model.bay_of(code, firsts))
    }
  }
}

// Divides books that are in order as text, and expects `is_in_range` to find each in its own bay.
fn expect_found(shelf: [(Text, Bool)], is_in_range: fn(Text, Text) -> Bool) {
  firsts = shelf.filter(((_, is_first)) => is_first).map(((text, _)) => copy text)
  catalog = catalog_of(shelf.map(((text, _)) => copy text))
  for at, section in catalog.divide(firsts.map(text => first_in(catalog, text))) {
    for (text, _) in shelf {
      bay = firsts.find_last_where(first => first <= text) else 0
      expect is_in_range(text, "{section}") == (at == bay)
    }
  }
}

// `begins` says whether a book begins with the range's end.
fn reads(book: Text, printed: Text, begins: fn(Str) -> Bool) -> Bool {
  (start, after_dash) = printed.trim_suffix(" exactly").cut_text(" – ")
  end = after_dash else start
  start <= book and (book <= end or (begins(end) and not printed.ends_with(" exactly")))
}

test "a reader who takes a joined class whole finds each book in its own range and no other" (
  drawn: List<(model.Digit, model.Digit, model.Digit, Bool, Bool)>,
) {
  (lead, ending) = (each("J q", "REF J", "MP3 J", "4to J"), each(".5", " S"))
  var shelf = drawn.map(((a, b, c, has_ending, is_first)) => {
    ("{lead}{a}{b}{c}{if has_ending { ending } else { "" }}", is_first)
  })

  shelf.sort()
  shelf.dedup_by(book => copy book.0)
  expect_found(shelf, (book, printed) => reads(book, printed, end => {
    book.starts_with(end) and not lead.size < end.size < lead.size + 3
  }))
}

test "Cutter numbers of three digits and of other sizes are each in their own range" {
  // Two bits say whether a book is there, and whether it begins a bay.
  cutters = ["49", "500", "5001", "52", "590", "599"]
  chosen = each(0..1 << (2 * cutters.size))
  shelf = List
    .filled_by(cutters.size, at => ("B L{cutters[at]}", (chosen >> (2 * at)) & 3))
    .filter(((_, bits)) => bits >= 2)
    .map(((text, bits)) => (copy text, bits == 3))
  expect_found(shelf, (book, printed) => reads(book, printed, end => book.starts_with(end)))
}

test "a range that says exactly ends with a call number from the catalog" (
  shelf: List<(model.Code, Bool)>,
) {
  // Each book is followed by one that begins with it, so that many ranges have to be exact.
  texts = shelf.flat_map(((code, _)) => [code.text(), "{code.text()} c.2"])
  catalog = catalog_of(texts)
  firsts = model.first_books(shelf).flat_map(code => [code.text(), "{code.text()} c.2"])
  for section in catalog.divide(
    firsts.map(text => first_in(catalog, text)).sorted_by(first => copy first.number.key)
  ) {
    printed = "{section}"
    span = printed.strip_suffix(" exactly") else continue
    expect texts.has(span.cut_text(" – ").1 else span)
  }
}

test "each collection is divided by itself, and cut against its neighbors in any collection" {
  catalog = listed_catalog(["J", "J B"], ["J 100", "J 200", "J B ABE", "J B KELLER", "J BOARD"])
  expect divided(catalog, ["J B KELLER", "J 200", "J BOARD"])
    == ["J B – J B K", "J – J 200", "J BO"]
}

test "exceptions are as the list writes and orders them, and come after exactly" {
  books: List<Text> = ["ABE", "B LEE", "J 5", "J FIC AVI", "SMITH", "SMITH J", "YA COX"]
  catalog = listed_catalog(["j/Fic", "*", "DVD", "YA", "[B]", "J"], books)
  expect divided(catalog, ["ABE", "SMITH J", "J 5"])
    == ["A – SMITH exactly except j/Fic, [B], J", "SMITH J", "J – J 5"]
}

test "an exception with a comma is in quotes, but an end isn't" {
  catalog = listed_catalog(["*", "641,5", "J,B"], ["100", "641.5", "J B LEE", "LEE, A", "LEE, B"])
  expect divided(catalog, ["100", "LEE, B"]) == [`100 – LEE, A except "641,5", "J,B"`, "LEE, B"]
}

test "the books that a range excepts aren't counted in it" {
  catalog = listed_catalog(["", "92"], ["001", "92 ABE"], ["92 BOX", "92 COX", "398"])
  [section] = catalog.divide([first_in(catalog, "001")]) else panic("one section")
  expect (catalog.size_of(section), catalog.loans_in(section)) == (2, 1)
}
