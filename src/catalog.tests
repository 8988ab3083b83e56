import ./model
import ./samples { catalog_of, number }

fn ranges(books: [Str], firsts: [Str]) -> List<Text> {
  catalog_of(books).divide(firsts.map(number)).map(section => "{section.range}")
}

test "an unsorted catalog is divided at each first book" {
  expect ranges(["641.52 COX", "FIC ABE", "005.1 KNU", "641.49 FOX"], ["005.1 KNU", "641.52 COX"])
    == ["005 – 641.4", "641.5 – FIC"]
}

test "books before the very first one are in the first range" {
  expect ranges(["001 ABE", "200 BOX", "300 COX"], ["200 BOX", "300 COX"]) == ["001 – 200", "300"]
}

test "copies of a call number stay together, however they're written" {
  expect ranges(["641.4", "641.50", "641.5", "641.500"], ["641.4", "641.5"])
    == ["641 – 641.4", "641.5"]
}

test "each book is in its own range and no other, as a reader sees the text" (
  shelf: List<(model.Code, Bool)>,
) {
  firsts = model.first_books(shelf)
  texts = shelf.map(((code, _)) => code.text())
  catalog = Catalog.of(texts.map(text => Book { number: number(text) }))
  sections = catalog.divide(firsts.map(code => number(code.text())))
  for (code, _) in shelf {
    for at, section in sections {
      expect model.is_in_range(code, "{section.range}") == (at == model.bay_of(code, firsts))
    }
  }
}

test "a range that says exactly ends with a call number from the catalog" (
  shelf: List<(model.Code, Bool)>,
) {
  // Each book is followed by one that begins with it, so that many ranges have to be exact.
  texts = shelf.flat_map(((code, _)) => [code.text(), "{code.text()} c.2"])
  catalog = Catalog.of(texts.map(text => Book { number: number(text) }))
  firsts = model.first_books(shelf).flat_map(code => [code.text(), "{code.text()} c.2"])
  for section in catalog.divide(
    firsts.map(text => number(text)).sorted_by(first => copy first.key)
  ) {
    printed = "{section.range}"
    span = printed.strip_suffix(" exactly") else continue
    expect texts.has(span.cut_text(" – ").1 else span)
  }
}
