import ./model
import ./samples { number }
import ./spelling

fn short_forms(text: Str, kept: Kept = :guessed_name) -> List<Text> {
  whole = number(text)
  var forms = List<CallNumber>()
  for size in 0..=whole.text.size {
    if whole.cut(size, kept) is some(short) { forms.push(short) }
  }

  forms.dedup_by(form => copy form.key)
  forms.map(form => copy form.text)
}

expect number("  641.5 \n Smi ").text == "641.5 Smi"
expect CallNumber.read(each("", "  ", "--", "?"), :dewey) is none

test "decimals and names can be cut, but not whole numbers or collections" {
  expect short_forms("641.503 S65")
    == ["641", "641.5", "641.503", "641.503 S", "641.503 S6", "641.503 S65"]
  expect short_forms("000.5 v.12") == ["000", "000.5", "000.5 v", "000.5 v.12"]
  expect short_forms("J FIC Bö") == ["J FIC", "J FIC B", "J FIC Bö"]
}

test "just three joined digits are kept together, and only where they may be the class" {
  (lead, rest, is_cut) = each(
    ("J q5", "99.7 BAT", false),
    ("J q59", "0", false),
    ("J q5", "'99", false),
    ("J q٥", "٩٩", false),
    ("B L6", "99. 2019", false),
    ("B L699 S6", "49", false),
    ("B L699. 1 S6", "49", true),
    ("4to J5", "99", false),
    ("J q599.7", "55", true),
    ("J q599.7 S6", "49", true),
    ("641.5 S6", "49", true),
    ("J92 L6", "99", true),
    ("B M45", "67", true),
    ("B M456", "7", true),
    ("B L6", "9", true),
    ("B L", "699", true),
  )

  expect (number("{lead}{rest}").cut(lead.size) is not none) == is_cut
}

test "000 keeps its three zeros in other scripts too" {
  expect short_forms("٠٠٠.٥") == ["٠٠٠", "٠٠٠.٥"]
}

test "punctuation doesn't let a collection's name be cut" {
  expect short_forms("[Fic] Bo") == ["[Fic", "[Fic] B", "[Fic] Bo"]
  expect short_forms("J/FIC B") == ["J/FIC", "J/FIC B"]
  expect short_forms("J FIC") == ["J FIC"]
}

test "FIC and BIO are never cut, whatever is before or after them" {
  name = "{each("", "J ", "REF ")}{each("FIC", "Bio")}"
  expect short_forms("{name}{each("", " 92", " Bo")}")[0] == name
}

test "a listed prefix is kept whole, and then no name is guessed" {
  expect short_forms("J FIC B", :listed(number("J").key.size))
    == ["J", "J F", "J FI", "J FIC", "J FIC B"]
  expect short_forms("J EASY B", :listed(number("J EASY").key.size)) == ["J EASY", "J EASY B"]
  expect short_forms("641.59 B", :listed(number("641.59").key.size)) == ["641.59", "641.59 B"]
  expect short_forms("LEE J", :listed(0)) == ["L", "LE", "LEE", "LEE J"]
}

test "a call number can be cut wherever the model's can, and nowhere else" (code: model.Code) {
  expect short_forms(code.text()) == code.short_forms()
}

test "a call number is cut at the same places in any script's digits" (code: model.Code) {
  (text, zero) = (code.text().replace("005", "000"), each('٠', '०', '０'))
  expect short_forms(in_digits_from(zero, text))
    == short_forms(text).map(form => in_digits_from(zero, form))
}

fn in_digits_from(zero: Char, text: Str) -> Text {
  var written = copy text
  for digit in 0..10 {
    char = Char.of(u32(Int(zero) + digit)) else panic("a script has ten digits")
    written = written.replace("{digit}", "{char}")
  }

  written
}

test "a volume is cut at the same places with or without its point" (code: model.Code) {
  word = each("v", "no", "Book")
  lead = "{model.Code { ..code, volume: none }.text()} {word}"
  count = each("2", "10", "100", "007")
  expect short_forms("{lead}{count} c.2")
    == short_forms("{lead}.{count} c.2").map(form => form.replace("{lead}.", lead))
}

// The ends of the text that it can be cut to, after its first `skipped` bytes.
fn cuts_after(skipped: Int, whole: CallNumber, kept: Kept) -> List<Text> {
  List
    .filled_by(whole.text.size - skipped, at => whole.cut(skipped + at + 1, kept))
    .filter_map(short => copy (try short).text[skipped..])
}

test "what follows a prefix with a digit is cut as it is after CD" (
  drawn: spelling.DigitPrefix,
  call: spelling.Call,
) {
  (scheme, is_listed) = (each(Scheme.all), each(false, true))
  cuts = (drawn.spellings(scheme) + ["CD"]).map(prefix => {
    whole = CallNumber.read("{prefix} {call.spelled(scheme).text}", scheme) else panic("has parts")
    kept: Kept = if is_listed { :listed(key_of(prefix, scheme).size) } else { :guessed_name }
    cuts_after(prefix.size, whole, kept)
  })

  for each_cuts in cuts { expect each_cuts == cuts[cuts.size - 1] }
}

test "what follows a prefix is read as a call number of its own" {
  (text, prefix, rest) = each(
    ("J599.7 BAT", "J", "599.7 BAT"),
    ("[J/Fic] Bö v10", "J FIC", "BO v.10"),
    ("092.0 LEE", "92", "LEE"),
    ("J q599.7", "J", "q599.7"),
    ("92 641/.5", "92", "641.5"),
    ("Д Чехов", "д", "Чехов"),
    ("J.", "J", ""),
  )

  expect number(text).without(number(prefix))?.key == CallNumber.read(rest, :dewey)?.key
}

fn capitals(text: Str, scheme: Scheme = :dewey) -> Text {
  (CallNumber.read(text, scheme) else panic("{text} is a call number")).in_capitals().text
}

test "capitals keep accents and punctuation" {
  expect capitals("Fic Garcé") == "FIC GARCÉ"
  expect capitals("[j/Fic] O'Brien, bk2") == "[J/FIC] O'BRIEN, BK2"
  expect capitals("Straß Łęk Чехов Θρᾳ") == "STRASS ŁĘK ЧЕХОВ ΘΡᾼ"
}

test "a small v gains a point just where its capital would begin a Cutter number" {
  expect capitals("741.5 Oda v10") == "741.5 ODA V.10"
  expect capitals("823 s65v2 v3") == "823 S65V.2 V.3"
  expect capitals("823 v.2 v 3 V4 o'v5 Lev6 v") == "823 V.2 V 3 V4 O'V5 LEV6 V"
  expect capitals("v25 .a1 v2", each(Scheme.all)) == "V25 .A1 V.2"
  expect capitals("Ref v25", :lc) == "REF V25"
}

test "in any spelling, a call number in capitals files where it did" (call: spelling.Call) {
  scheme = each(Scheme.all)
  written = CallNumber.read(call.spelled(scheme).text, scheme) else panic("it has a class")
  printed = written.in_capitals().text
  expect key_of(printed, scheme) == written.key
  expect printed == unicode.upper(written.text.replace(" v1", " v.1").replace(" v2", " v.2"))
}

test "no letter that has a capital is left small, in any script" {
  volume = each("", " v2")
  for code in 0..0x20000 {
    letter = "{Char.of(u32(code)) else continue}"
    if unicode.upper(letter) == letter { continue }
    written = number("823 {letter}10 a{letter}{volume}")
    printed = written.in_capitals().text
    expect printed.chars.all(char => unicode.category(char) != :lowercase_letter)
    expect number(printed).key == written.key
  }
}
