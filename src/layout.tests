import ./samples { catalog_of, layout_of, listed_catalog, number }

fn bay(aisle: Str, first: Str) -> Bay {
  Bay { aisle, name: "from {first}", first: First { number: number(first) } }
}

fn aisle_ranges(layout: Layout) -> List<Text> {
  layout.stretches.map(stretch => "{stretch.aisle}: {stretch.section}")
}

test "an aisle's range runs across its bays, and may be shorter than theirs" {
  books = catalog_of(["600 ABE", "641.1 BOX", "641.5 COX", "641.8 DAY", "700 ELM"])
  layout = Layout.of(books, [bay("A", "600 ABE"), bay("A", "641.5 COX"), bay("B", "700 ELM")])
  expect layout.sections.map(section => "{section.range}")
    == ["600 – 641.1", "641.5 – 641.8", "700"]
  expect aisle_ranges(layout) == ["A: 600 – 641", "B: 700"]
}

test "an aisle that the call numbers come back to has a range for each stretch" {
  books = catalog_of(["100 ABE", "900 BOX", "REF 030 WOR"])
  layout = Layout.of(books, [bay("1", "100 ABE"), bay("2", "900 BOX"), bay("1", "REF 030 WOR")])
  expect aisle_ranges(layout) == ["1: 100", "2: 900", "1: REF"]
  expect layout.aisles() == ["1", "2"]
}

fn two_aisles(shelved: [Str], loans: [Str], first: Str, second: Str) -> List<Text> {
  aisle_ranges(Layout.of(catalog_of(shelved, loans), [bay("1", first), bay("2", second)]))
}

test "a loan between two bays goes back to the earlier one" {
  expect two_aisles(["600 ABE", "641.52 COX"], ["641.51 BOX"], "600 ABE", "641.52 COX")
    == ["1: 600 – 641.51", "2: 641.52"]
}

test "a loan goes with its own collection when the next bay opens that" {
  expect two_aisles(["900", "FIC BELL"], ["999", "Fic Abe", "FIC ARK"], "900", "FIC BELL")
    == ["1: 900 – 999", "2: Fic"]
}

test "a loan goes with its own collection, however that's punctuated" {
  expect two_aisles(["J 900", "J/FIC BELL"], ["J/FIC ABE"], "J 900", "J/FIC BELL")
    == ["1: J – J 900", "2: J/FIC"]
  expect two_aisles(["900", "FIC BELL"], ["[Fic] ABE"], "900", "FIC BELL") == ["1: 900", "2: [Fic]"]
}

test "a book that's marked with nothing but its collection is in that collection" {
  expect two_aisles(["900", "FIC BELL"], ["FIC"], "900", "FIC BELL") == ["1: 900", "2: FIC"]
}

test "whatever a loan has after its collection's name, it goes to the bay that opens that" {
  name = each("B", "BIO", "E", "Fic", "J", "J FIC", "REF")
  (loan, first) = ("{name}{each("", " 92", " ABE", " ABE v.2")}", "{name} BELL")
  layout = Layout.of(catalog_of(["900", first], [loan]), [bay("1", "900"), bay("2", first)])
  expect layout.sections.map(section => layout.catalog.size_of(section)) == [1, 2]
}

test "a loan stays in the earlier bay if its collection has begun there" {
  expect two_aisles(["900", "FIC ABE", "FIC BELL"], ["FIC ARK"], "900", "FIC BELL")
    == ["1: 900 – FIC A", "2: FIC B"]
  expect two_aisles(["900", "FIC ARK", "FIC BELL"], ["FIC ARK"], "900", "FIC BELL")
    == ["1: 900 – FIC A", "2: FIC B"]
}

test "a bay keeps its first book, even if the catalog has that out on loan" {
  expect two_aisles(["900", "FIC BELL"], ["FIC ABE"], "FIC ABE", "FIC BELL")
    == ["1: 900 – FIC A", "2: FIC B"]
}

test "a stretch passes over other collections' rows, and ends where its own changes aisles" {
  catalog = listed_catalog(["", "J"], ["100", "200", "300", "400", "J 100", "J 200"])
  layout =
    layout_of(catalog, ["1,A,100", "2,A,J 100", "1,B,200", "3,A,300", "1,C,400", "2,B,J 200"])
  expect aisle_ranges(layout) == ["1: 100 – 200", "2: J", "3: 300", "1: 400"]
}

test "a stretch excepts a collection that sorts between two of its bays" {
  layout = layout_of(listed_catalog(["", "92"], ["001", "92 LEE", "398"]), [
    "1,A,001", "1,B,398", "1,B,92 LEE",
  ])
  expect layout.sections.map(section => "{section}") == ["001", "398", "92"]
  expect aisle_ranges(layout) == ["1: 001 – 398 except 92", "1: 92"]
}

test "with a list, a loan goes in its collection's earlier bay, or else in its first" {
  catalog = listed_catalog(["*", "MYS"], ["900", "FIC BELL", "MYS BELL"], ["FIC ABE", "MYS ABE"])
  layout = layout_of(catalog, ["1,A,900", "2,A,FIC BELL", "3,A,MYS BELL"])
  expect aisle_ranges(layout) == ["1: 900 – FIC A", "2: FIC B", "3: MYS"]
}
