import ./samples { aisle_ranges, catalog_of, layout_of, listed_catalog }

test "an aisle's range runs across its bays, and may be shorter than theirs" {
  books = catalog_of(["600 ABE", "641.1 BOX", "641.5 COX", "641.8 DAY", "700 ELM"])
  layout = layout_of(books, ["A,A,600 ABE", "A,B,641.5 COX", "B,A,700 ELM"])
  expect layout.sections.map(section => "{section.range}")
    == ["600 – 641.1", "641.5 – 641.8", "700"]
  expect aisle_ranges(layout) == ["A: 600 – 641", "B: 700"]
}

test "an aisle that the call numbers come back to has a range for each stretch" {
  books = catalog_of(["100 ABE", "900 BOX", "REF 030 WOR"])
  layout = layout_of(books, ["1,A,100 ABE", "2,A,900 BOX", "1,B,REF 030 WOR"])
  expect aisle_ranges(layout) == ["1: 100", "2: 900", "1: REF"]
  expect layout.aisles == ["1", "2"]
}

test "a stretch passes over other collections' rows, and ends where its own changes aisles" {
  catalog = listed_catalog(["", "J"], ["100", "200", "300", "400", "J 100", "J 200"])
  layout =
    layout_of(catalog, ["1,A,100", "2,A,J 100", "1,B,200", "3,A,300", "1,C,400", "2,B,J 200"])
  expect aisle_ranges(layout) == ["1: 100 – 200", "2: J", "3: 300", "1: 400"]
}

test "a stretch excepts a collection that sorts between two of its bays" {
  layout = layout_of(listed_catalog(["", "92"], ["001", "92 LEE", "398"]), [
    "1,A,001", "1,B,398", "1,B,92 LEE",
  ])
  expect layout.sections.map(section => "{section}") == ["001", "398", "92"]
  expect aisle_ranges(layout) == ["1: 001 – 398 except 92", "1: 92"]
}
