import ./model
import ./samples { number }

// "" stands for the end of the shelves.
fn between(previous: Str, first: Str, last: Str, next: Str) -> Text {
  (before, after) = (CallNumber.read(previous, :dewey), CallNumber.read(next, :dewey))
  "{Range.between(before, number(first), number(last), after)}"
}

test "each end keeps just enough to tell it from its neighbor" {
  expect between("599.9 ZIM", "610.3 ABE", "641.49 FOX", "641.52 COX") == "610 – 641.4"
  expect between("641.49 FOX", "641.52 COX", "700.1 LEE", "700.1 LIU") == "641.5 – 700.1 LE"
  expect between("FIC SMART", "FIC SMITH", "FIC TOLKIEN", "") == "FIC SMI – FIC T"
  expect between("", "001.9 ABE", "030 WOR v.9", "030 WOR v.10") == "001 – 030 WOR v.9"
}

test "a decimal isn't cut after a zero, which wouldn't separate anything" {
  expect between("641.5", "641.503 ABE", "642.001 COX", "642.1") == "641.503 – 642.001"
}

test "a range doesn't read backwards, or repeat itself" {
  expect between("641.4", "641.52", "641.86 BAK", "642") == "641.5 – 641.8"
  expect between("640", "641.52", "641.86 BAK", "642") == "641"
}

test "a range ends exactly if the next book begins with the whole of its last" {
  expect between("", "FIC ABE", "FIC SMITH", "FIC SMITHSON") == "FIC – FIC SMITH exactly"
  expect between("", "600", "641.5", "641.52") == "600 – 641.5 exactly"
  expect between("", "600", "641.5 SMI", "641.52") == "600 – 641.5 S"
}

test "a range that's one call number exactly gives it in full" {
  expect between("92 L5", "92 L650", "92 L650", "92 L653") == "92 L6 – 92 L650 exactly"
  expect between(each("B L5", "B L64"), "B L650", "B L650", "B L653") == "B L650 exactly"
}

test "of two ends that file alike, the one that all its books begin with is printed" {
  expect between("B L49", "B L500", "B L52", "B L6") == "B L5"
  expect between("B L49", "B L5", "B L500 A", "B L6") == "B L5"
  expect between("J q499", "J q500", "J q500.1", "J q600") == "J q500"
}

test "a range takes in what begins with its end, unless it ends exactly" {
  range = Range { start: number("600"), end: number("641.5") }
  expect range.holds(number(each("600", "641.5", "641.5 ZED", "641.599")))
  expect not range.holds(number(each("599.9", "641.6", "6415")))
  expect not Range { ..range, ending: :exact }.holds(number("641.5 ABE"))
}

test "a range's brackets are in pairs, and don't change where it ends" (
  code: model.Code,
  opens_at: u8,
  span: u8,
) {
  (opener, closer) = each(("[", "]"), ("(", ")"), ("[(", ")]"))
  var words = code.text().words().map(word => "{word}")
  from = Int(opens_at) % words.size
  words[from].insert(0, opener)
  words[from + Int(span) % (words.size - from)].add(closer)
  whole = number(words.join(" "))
  for size in 1..=whole.text.size {
    end = whole.cut(size) else continue
    printed = "{Range { start: number("001"), end }} / {Range { start: end, end: number("Z") }}"
    expect printed.count(opener) == printed.count(closer)
    expect number("{Range { start: end, end }}").key == end.key
  }
}
