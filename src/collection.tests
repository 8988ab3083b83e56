import ./samples { collections_of, number }

fn prefix_for(book: Str, prefixes: [Str]) -> Text? {
  prefixes[try collections_of(prefixes).find(number(book))]
}

test "a book goes by the longest prefix that it has in whole parts, in any order of rows" {
  var prefixes: List<Str> = ["*", "", "J", "J FIC", "B", "92"]
  if each(false, true) { prefixes.reverse() }
  (book, prefix) = each(
    ("J599.7", "J"),
    ("J", "J"),
    ("J FICTION AVI", "J"),
    ("j/Fic Dahl", "J FIC"),
    ("B LINCOLN", "B"),
    ("BOARD SEUSS", "*"),
    ("092 KELLER", "92"),
    ("920 VAS", ""),
    ("92.5", ""),
  )

  expect prefix_for(book, prefixes) == prefix
}

test "a star takes numbers if no empty prefix does, but an empty prefix takes no words" {
  expect prefix_for("641.5", ["FIC", "*"]) == "*"
  expect prefix_for("SMITH", ["FIC", ""]) is none
  expect prefix_for("J q599.7", ["J q"]) is none
}
