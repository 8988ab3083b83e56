import ./samples { aisle_ranges, catalog_of, layout_of, listed_catalog }

fn two_aisles(shelved: [Text], loans: [Text], first: Str, second: Str) -> List<Text> {
  aisle_ranges(layout_of(catalog_of(shelved, loans), ["1,A,{first}", "2,A,{second}"]))
}

test "a loan between two bays goes back to the earlier one" {
  expect two_aisles(["600 ABE", "641.52 COX"], ["641.51 BOX"], "600 ABE", "641.52 COX")
    == ["1: 600 – 641.51", "2: 641.52"]
}

test "a loan goes with its own collection when the next bay opens that" {
  expect two_aisles(["900", "FIC BELL"], ["999", "Fic Abe", "FIC ARK"], "900", "FIC BELL")
    == ["1: 900 – 999", "2: Fic"]
}

test "a loan goes with its own collection, however that's punctuated" {
  expect two_aisles(["J 900", "J/FIC BELL"], ["J/FIC ABE"], "J 900", "J/FIC BELL")
    == ["1: J – J 900", "2: J/FIC"]
  expect two_aisles(["900", "FIC BELL"], ["[Fic] ABE"], "900", "FIC BELL") == ["1: 900", "2: [Fic]"]
}

test "a book that's marked with nothing but its collection is in that collection" {
  expect two_aisles(["900", "FIC BELL"], ["FIC"], "900", "FIC BELL") == ["1: 900", "2: FIC"]
}

test "whatever a loan has after its collection's name, it goes to the bay that opens that" {
  name = each("B", "BIO", "E", "Fic", "J", "J FIC", "REF")
  (loan, first) = ("{name}{each("", " 92", " ABE", " ABE v.2")}", "{name} BELL")
  layout = layout_of(catalog_of(["900", first], [loan]), ["1,A,900", "2,A,{first}"])
  expect layout.sections.map(section => layout.catalog.size_of(section)) == [1, 2]
}

test "a loan stays in the earlier bay if its collection has begun there" {
  expect two_aisles(["900", "FIC ABE", "FIC BELL"], ["FIC ARK"], "900", "FIC BELL")
    == ["1: 900 – FIC A", "2: FIC B"]
  expect two_aisles(["900", "FIC ARK", "FIC BELL"], ["FIC ARK"], "900", "FIC BELL")
    == ["1: 900 – FIC A", "2: FIC B"]
}

test "a bay keeps its first book, even if the catalog has that out on loan" {
  expect two_aisles(["900", "FIC BELL"], ["FIC ABE"], "FIC ABE", "FIC BELL")
    == ["1: 900 – FIC A", "2: FIC B"]
}

test "with a list, a loan goes in its collection's earlier bay, or else in its first" {
  catalog = listed_catalog(["*", "MYS"], ["900", "FIC BELL", "MYS BELL"], ["FIC ABE", "MYS ABE"])
  layout = layout_of(catalog, ["1,A,900", "2,A,FIC BELL", "3,A,MYS BELL"])
  expect aisle_ranges(layout) == ["1: 900 – FIC A", "2: FIC B", "3: MYS"]
}
