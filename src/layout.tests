import ./samples { catalog_of, number }

fn bay(aisle: Str, first: Str) -> Bay { Bay { aisle, name: "from {first}", first: number(first) } }

fn aisle_ranges(layout: Layout) -> List<Text> {
  layout.stretches.map(stretch => "{stretch.aisle}: {stretch.section.range}")
}

test "an aisle's range runs across its bays, and may be shorter than theirs" {
  books = catalog_of(["600 ABE", "641.1 BOX", "641.5 COX", "641.8 DAY", "700 ELM"])
  layout = Layout.of(books, [bay("A", "600 ABE"), bay("A", "641.5 COX"), bay("B", "700 ELM")])
  expect layout.sections.map(section => "{section.range}")
    == ["600 – 641.1", "641.5 – 641.8", "700"]
  expect aisle_ranges(layout) == ["A: 600 – 641", "B: 700"]
}

test "an aisle that the call numbers come back to has a range for each stretch" {
  books = catalog_of(["100 ABE", "900 BOX", "REF 030 WOR"])
  layout = Layout.of(books, [bay("1", "100 ABE"), bay("2", "900 BOX"), bay("1", "REF 030 WOR")])
  expect aisle_ranges(layout) == ["1: 100", "2: 900", "1: REF"]
  expect layout.aisles() == ["1", "2"]
}
