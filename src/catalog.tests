import ./model
import ./samples { catalog_of, first_in, listed_catalog, number }

fn divided(catalog: Catalog, firsts: [Str]) -> List<Text> {
  catalog.divide(firsts.map(text => first_in(catalog, text))).map(section => "{section}")
}

fn ranges(books: [Str], firsts: [Str]) -> List<Text> { divided(catalog_of(books), firsts) }

test "an unsorted catalog is divided at each first book" {
  expect ranges(["641.52 COX", "FIC ABE", "005.1 KNU", "641.49 FOX"], ["005.1 KNU", "641.52 COX"])
    == ["005 – 641.4", "641.5 – FIC"]
}

test "books before the very first one are in the first range" {
  expect ranges(["001 ABE", "200 BOX", "300 COX"], ["200 BOX", "300 COX"]) == ["001 – 200", "300"]
}

test "copies of a call number stay together, however they're written" {
  expect ranges(["641.4", "641.50", "641.5", "641.500"], ["641.4", "641.5"])
    == ["641 – 641.4", "641.5"]
}

test "each book is in its own range and no other, as a reader sees the text" (
  shelf: List<(model.Code, Bool)>,
) {
  firsts = model.first_books(shelf)
  texts = shelf.map(((code, _)) => code.text())
  catalog = Catalog.of(texts.map(text => Book { number: number(text) }))
  sections = catalog.divide(firsts.map(code => first_in(catalog, code.text())))
  for (code, _) in shelf {
    for at, section in sections {
      expect model.is_in_range(code, "{section}") == (at == model.bay_of(code, firsts))
    }
  }
}

test "in capitals too, each book is in its own range and no other, as a reader sees the text" (
  drawn: List<(model.Code, Bool)>,
) {
  // Each book comes with a tenth volume, so that many ranges have to end in a volume.
  shelf = drawn + drawn.map(((code, is_first)) => (model.Code { ..code, volume: 10 }, not is_first))
  firsts = model.first_books(shelf)
  texts = shelf.map(((code, _)) => code.text().lower_ascii().replace("v.", "v"))
  catalog = Catalog.of(texts.map(text => Book { number: number(text) }))
  for at, section in catalog.divide(firsts.map(code => first_in(catalog, code.text()))) {
    // The model knows a volume only as v.10, and reads V10 as a Cutter number.
    printed = "{section.in_capitals()}".replace("V.", "v.")
    for (code, _) in shelf {
      expect model.is_in_range(code, printed) == (at == model.bay_of(code, firsts))
    }
  }
}

test "a range that says exactly ends with a call number from the catalog" (
  shelf: List<(model.Code, Bool)>,
) {
  // Each book is followed by one that begins with it, so that many ranges have to be exact.
  texts = shelf.flat_map(((code, _)) => [code.text(), "{code.text()} c.2"])
  catalog = Catalog.of(texts.map(text => Book { number: number(text) }))
  firsts = model.first_books(shelf).flat_map(code => [code.text(), "{code.text()} c.2"])
  for section in catalog.divide(
    firsts.map(text => first_in(catalog, text)).sorted_by(first => copy first.number.key)
  ) {
    printed = "{section}"
    span = printed.strip_suffix(" exactly") else continue
    expect texts.has(span.cut_text(" – ").1 else span)
  }
}

test "each collection is divided by itself, and cut against its neighbors in any collection" {
  catalog = listed_catalog(["J", "J B"], ["J 100", "J 200", "J B ABE", "J B KELLER", "J BOARD"])
  expect divided(catalog, ["J B KELLER", "J 200", "J BOARD"])
    == ["J B – J B K", "J – J 200", "J BO"]
}

test "exceptions are as the list writes and orders them, and come after exactly" {
  books = ["ABE", "B LEE", "J 5", "J FIC AVI", "SMITH", "SMITH J", "YA COX"]
  catalog = listed_catalog(["j/Fic", "*", "DVD", "YA", "[B]", "J"], books)
  expect divided(catalog, ["ABE", "SMITH J", "J 5"])
    == ["A – SMITH exactly except j/Fic, [B], J", "SMITH J", "J – J 5"]
}

test "an exception with a comma is in quotes, but an end isn't" {
  catalog = listed_catalog(["*", "641,5", "J,B"], ["100", "641.5", "J B LEE", "LEE, A", "LEE, B"])
  expect divided(catalog, ["100", "LEE, B"]) == [`100 – LEE, A except "641,5", "J,B"`, "LEE, B"]
}

test "the books that a range excepts aren't counted in it" {
  catalog = listed_catalog(["", "92"], ["001", "92 ABE"], ["92 BOX", "92 COX", "398"])
  [section] = catalog.divide([first_in(catalog, "001")]) else panic("one section")
  expect (catalog.size_of(section), catalog.loans_in(section)) == (2, 1)
}
