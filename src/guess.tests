import ./samples { number }
import ./sort_key { key_of }

test "a call number's collection" {
  (text, name) = each(
    ("641.5 SMI", ""),
    ("SMITH", ""),
    ("FIC SMITH", "FIC"),
    ("J599.7", "J"),
    ("J Fic Dahl", "J Fic"),
    ("B BIONDI M", "B"),
    ("J BIO KING", "J BIO"),
    ("J FIC", "J FIC"),
    ("J/FIC DAHL", "J FIC"),
    ("[Fic] Dahl", "FIC"),
    ("O'BRIEN T", "OBRIEN"),
    ("4to 641.5", ""),
    ("MP3 FIC DAHL", "MP"),
  )

  expect guessed_name(number(text).key) == key_of(name, :dewey)
}

test "a lone word is a collection's name only beside a book of that collection" {
  (text, neighbor, name) = each(
    ("E", "E SEUSS", "E"),
    ("E", "E", ""),
    ("E", "FIC ABE", ""),
    ("E SEUSS", "E", "E"),
    ("J", "J FIC DAHL", ""),
  )

  expect guessed_name_beside(number(text).key, number(neighbor).key) == key_of(name, :dewey)
}
