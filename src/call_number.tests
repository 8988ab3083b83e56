import ./samples { number }

fn short_forms(text: Str) -> List<Text> {
  whole = number(text)
  var forms = List<CallNumber>()
  for size in 0..=whole.text.size {
    if whole.cut(size) is some(short) { forms.push(short) }
  }

  forms.dedup_by(form => copy form.key)
  forms.map(form => copy form.text)
}

expect number("  641.5 \n Smi ").text == "641.5 Smi"
expect CallNumber.read(each("", "  ", "--", "?"), :dewey) is none

test "a call number's collection" {
  (text, collection) = each(
    ("641.5 SMI", ""),
    ("SMITH", ""),
    ("FIC SMITH", "FIC"),
    ("J599.7", "J"),
    ("J Fic Dahl", "J Fic"),
    ("B BIONDI M", "B"),
  )

  expect number(text).collection() == collection
}

test "decimals and names can be cut, but not whole numbers or collections" {
  expect short_forms("641.503 S65")
    == ["641", "641.5", "641.503", "641.503 S", "641.503 S6", "641.503 S65"]
  expect short_forms("000.5 v.12") == ["000", "000.5", "000.5 v", "000.5 v.12"]
  expect short_forms("J FIC Bö") == ["J FIC", "J FIC B", "J FIC Bö"]
}
