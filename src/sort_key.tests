import unicode
import ./model
import ./spelling { Call, DigitPrefix, Spelled }

fn expect_ascending(texts: [Str], scheme: Scheme = :dewey) {
  keyed = texts.map(text => (key_of(text, scheme), text))
  expect keyed.reversed().sorted_by(pair => pair.0).map(pair => pair.1) == texts
}

fn expect_in_place(calls: [Spelled], scheme: Scheme) {
  keyed = calls.map(call => (key_of(call.text, scheme), copy call.place))
  for (key, place) in keyed {
    for (other_key, other_place) in keyed { expect (key < other_key) == (place < other_place) }
  }
}

expect key_of("641.50 S65 v.12", :dewey) == "#:::6415$S65$V#::12".bytes

test "decimal parts sort as decimals" {
  expect_ascending(["641", "641.05", "641.4999", "641.5", "641.503", "641.52", "641.6", "642"])
  expect_ascending(["641 S", "641 S058", "641 S6", "641 S649", "641 S65", "641 S65a", "641 S7"])
  expect_ascending(["B L699", "B L7", "B L736", "B L8"])
}

test "a space after a class number's point doesn't make its decimals whole" {
  expect_ascending(["641", "641, 2019", "641 ZED", "641.1", "641. 49", "641. 5", "641.6"])
}

test "a class number's decimals are decimals when it's joined to a second word" {
  expect_ascending(["J q599 ZED", "J q599.64", "J q599.7 ABE", "J q599.75", "J q600", "J q600.1"])
}

test "a point with a space after it ends a Cutter number of any size" (digits: model.Digits) {
  cutter = "{each("B L", "J B L", "641 L")}{digits.map(digit => "{digit}").join("")}9"
  point = each(". ", " . ", "/. ", "./ ", ". /", ", ")
  expect key_of("{cutter}{point}2019", :dewey) == key_of("{cutter} 2019", :dewey)
}

test "whole numbers sort by their value, however long they are" {
  expect_ascending(["000", "005.1", "92", "100", "999.9", "99999999999999999999999"])
  expect_ascending(["030 W v.2", "030 W vol2", "030 W vol. 9", "030 W VOL10"])
  expect_ascending(["030 W v.2", "030 W v.10", "030 W v.10 c.2", "030 W v.10 c.11"])
}

test "nothing comes before something, and numbers before words" {
  expect_ascending(["641", "641 2019", "641 ZED", "641.01", "FIC LE", "FIC LE GUIN", "FIC LEE"])
  expect_ascending(["J 92", "J599.7", "J 600", "J FIC ABE", "JA 100"])
}

test "Library of Congress class numbers are whole, and Cutter numbers are decimals" {
  expect_ascending(["Q335", "QA9", "QA76 .Z9", "QA76.73.J38 S65", "QA76.73.J4", "QA76.8"], :lc)
  expect_ascending(["REF E99 .C5", "REF E184 .A15", "REF E184 .A2"], :lc)
}

test "ways of writing one call number sort together" {
  (written, plain) = each(
    ("641.500", "641.5"),
    ("641.0", "641"),
    ("5.133", "005.133"),
    ("641/.5/945", "641.5945"),
    ("641.5'945", "641.5945"),
    ("641 .5", "641.5"),
    ("641,5", "641.5"),
    ("641./5", "641.5"),
    ("641/,5/9", "641.59"),
    ("641 ,5", "641.5"),
    ("641.5 .S650", "641.5 S65"),
    ("j599.7", "J 599.7"),
    ("Fic O'Brien, T.", "FIC OBRIEN T"),
    ("FIC O’BRIEN", "FIC OBRIEN"),
    ("FIC O´Brien", "FIC OBRIEN"),
    ("FIC O`Brien", "FIC OBRIEN"),
    ("FIC ʿAbd", "FIC ABD"),
    ("FIC STRAUẞ", "FIC Strauß"),
    ("FIC Ħabib", "FIC HABIB"),
    ("FIC García–Márquez", "FIC GARCIA MARQUEZ"),
    ("FIC Nesbø", "FIC NESBO"),
    ("FIC чехов", "FIC ЧЕХОВ"),
    ("٦٤١.٥", "641.5"),
  )

  expect key_of(written, :dewey) == key_of(plain, :dewey)
}

test "every letter of Europe's Latin alphabets files under A to Z, in either case" {
  for code in 0xc0..0x180 {
    letter = "{Char.of(u32(code)) else panic("these are characters")}"
    key = key_of(letter, :dewey)
    expect key.is_ascii() and key_of(unicode.lower(letter), :dewey) == key
  }
}

test "no mark that's used as an apostrophe changes where a call number files" (code: model.Code) {
  for mark in "'`´‘’‛′ʹ\u{02ba}ʻʼʽʾʿ＇".chars {
    marked = code.text().chars.map(char => "{char}{mark}").join("")
    expect key_of(marked, :dewey) == key_of(code.text(), :dewey)
  }
}

test "keys sort as the model's parts do" (codes: List<model.Code>) {
  for a in codes {
    for b in codes {
      (left, right) = (key_of(a.text(), :dewey), key_of(b.text(), :dewey))
      expect (left < right) == (a.position() < b.position())
    }
  }
}

test "both schemes sort by value, however a call number is written" (one: Call, other: Call) {
  scheme = each(Scheme.all)
  calls = (one.blends(other) + other.blends(one)).map(call => call.spelled(scheme))
  expect_in_place(calls, scheme)
}

test "a Dewey class sorts by value, whatever words lead up to it" (one: Call, other: Call) {
  joined_later = ["J q", "REF J", "[Ref]/J", "YA OVERSIZE f"]
  lead = each(["q", "J q ", "J PT"] + joined_later[..])
  calls = (one.blends(other) + other.blends(one)).map(
    call => call.spelled_after(lead, joined_later.has(lead))
  )
  expect_in_place(calls, :dewey)
}

test "a prefix with a digit keeps its place, and what follows files as it does after CD" (
  drawn: DigitPrefix,
  call: Call,
) {
  scheme = each(Scheme.all)
  rest = call.spelled(scheme).text
  after_cd = key_of("CD {rest}", scheme)[key_of("CD", scheme).size..]
  for prefix in drawn.spellings(scheme) {
    expect key_of("{prefix} {rest}", scheme) == key_of(prefix, scheme) + after_cd
  }
}

test "any other first number is the class, so the next has no comma for its point" {
  (lead, scheme) = each(
    ("100a", Scheme.dewey),
    ("4to5", Scheme.dewey),
    ("4.5to", Scheme.dewey),
    ("4 to", Scheme.dewey),
    ("(4to)", Scheme.dewey),
    ("REF/4to", Scheme.dewey),
    ("641 4to", Scheme.dewey),
    ("J92", Scheme.dewey),
    ("J 5", Scheme.dewey),
    ("J5a", Scheme.dewey),
    ("J5.1", Scheme.dewey),
    ("J5 ,1", Scheme.dewey),
    ("v2", Scheme.dewey),
    ("ML3", Scheme.lc),
    ("QA76a", Scheme.lc),
  )

  expect key_of("{lead} 1,5", scheme) == key_of("{lead} 1 5", scheme)
}

test "a prefix with a digit files by its number and its letters" {
  expect_ascending(["4 ABE", "4to 641", "4.1", "14DAY 100", "MP 2", "MP3 641", "MP 3.1", "MP10"])
}

test "any text has a key, which spaces around it don't change" (text: Text, scheme: Scheme) {
  expect key_of(" {text} ", scheme) == key_of(text, scheme)
}

test "volumes are in order, however each is spelled and wherever it stands" {
  lead = each("", "FIC ODA ", "741.5 ODA ", "741.5 S65", "QA76.6 .K6.", "FIC GARCÍA (")
  scheme = each(Scheme.all)
  for joined in ["v", "vol", "VOL", "bk", "Bk", "pt", "PT", "no", "NO", "book", "Book"] {
    word = joined.upper_ascii()
    spellings = [joined, "{joined}.", "{joined} ", "{joined}. ", "{word}.", "{word} "]
    for one in spellings {
      for other in spellings {
        expect_ascending(["{lead}{one}1", "{lead}{other}2", "{lead}{one}10"], scheme)
        expect_ascending(["{lead}{one}99", "{lead}{other}100", "{lead}{one}101 c.2"], scheme)
      }
    }
  }
}

test "a small v counts volumes whatever its accents, apostrophes and digits" {
  written = each("v'10", "v’10", "'v10", "ṽ10", "ｖ１０", "v١٠", "–v10")
  expect key_of("741.5 ODA {written}", :dewey) == key_of("741.5 ODA v.10", :dewey)
}

test "after a capital V, a c or the end of a longer word, digits are a Cutter number" {
  word = each("V", "Ｖ", "c", "C", "Lev", "Év", "E\u{0301}v", "O'v", "Øv", "чv", "Juno", "Books")
  expect_ascending(
    ["823 {word}10", "823 {word}2", "823 {word}531", "823 {word}6"],
    each(Scheme.all),
  )
}
