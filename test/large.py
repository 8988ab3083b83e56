#!/usr/bin/env python3
# Runs the built program, $PROGRAM, on the catalog of a very large branch. Then it reads the three
# pages as a person would, and looks for every book. It shares no code with the program.
import bisect
import os
import random
import re
import subprocess
import sys
from decimal import Decimal

BOOKS = int(sys.argv[1]) if len(sys.argv) > 1 else 200_000
BOOKS_PER_BAY, BAYS_PER_AISLE = 200, 20
rng = random.Random(1)


def some(characters, least, most):
    return "".join(rng.choices(characters, k=rng.randint(least, most)))


def invent_call_number():
    if rng.random() < 0.3:
        return f"{rng.choice(['FIC', 'J FIC'])} {some('ABEMNS', 1, 7)}"
    text = f"{rng.choice(['', '', 'J ', 'REF '])}{rng.randrange(0, 1000, 7):03}"
    if rng.random() < 0.8:
        text += "." + some("0159", 1, 4)
    if rng.random() < 0.9:
        text += " " + some("ABS", 1, 2) + some("0159", 0, 3)
        if rng.random() < 0.3:
            text += f" v.{rng.randint(1, 12)}"
    return text


def position(text):
    """For each part, its letters and its value. Digits after letters are a decimal."""
    parts = []
    for part in text.replace("v.", "v ").upper().split():
        letters = part.rstrip("0123456789.")
        parts.append((letters, Decimal(f"0.{part[len(letters):]}0" if letters else part)))
    return parts


def reaches(end, is_exact, book):
    """Whether the book comes no later than a range's end, or begins with it."""
    book_parts, end_parts = position(book), position(end)
    if book_parts <= end_parts:
        return True
    if is_exact or book_parts[: len(end_parts) - 1] != end_parts[:-1]:
        return False
    if re.search(r"v\.\d+$", end):
        return False  # v.10 doesn't begin with v.1.
    words, end_words = (text.replace("v.", "v ").split() for text in (book, end))
    return words[len(end_words) - 1].startswith(end_words[-1])


def check_ranges(page, pattern, starts):
    """Each range on the page has to hold the books from its start up to the next, and no others."""
    with open(f"signs/{page}", encoding="utf-8") as file:
        printed = re.findall(pattern, file.read())
    assert len(printed) == len(starts), page
    for text, expected in zip(printed, zip(starts, starts[1:] + [len(books)])):
        ends = text.removesuffix(" exactly").split(" – ")
        is_exact = text.endswith(" exactly")
        low = bisect.bisect_left(positions, position(ends[0]))
        high = bisect.bisect_left(books, True, key=lambda book: not reaches(ends[-1], is_exact, book))
        assert (low, high) == expected, (page, text, books[expected[0]], books[expected[1] - 1])


catalog = [invent_call_number() for _ in range(BOOKS)]
books = sorted(catalog, key=position)
positions = [position(book) for book in books]
starts = sorted({bisect.bisect_left(positions, first) for first in positions[::BOOKS_PER_BAY]})

# Each collection's first book is kept in, so no loan changes bays.
kept_in = {re.match(r"(J FIC|FIC|J|REF|)", book)[0]: book for book in reversed(books)}.values()
with open("catalog.csv", "w") as file:
    file.write("call_number,status\n")
    for book in catalog:
        file.write(f"{book},{'on loan' if rng.random() < 0.2 and book not in kept_in else ''}\n")
with open("bays.csv", "w") as file:
    file.write("aisle,bay,first_book\n")
    for bay, start in enumerate(starts):
        file.write(f"{bay // BAYS_PER_AISLE + 1},{bay % BAYS_PER_AISLE + 1},{books[start]}\n")
with open("subjects.csv", "w") as file:
    file.write("from,to,subject\nFIC,,Fiction\n")
    file.writelines(f"{number:03},,Class {number}\n" for number in range(1000))

command = [os.environ["PROGRAM"], "catalog.csv", "bays.csv", "subjects.csv", "--out", "signs"]
run = subprocess.run(command, capture_output=True, text=True)
assert run.returncode == 0, run.stderr

check_ranges("signs.html", r"<p class='range \w+'>(.*?)<", starts[::BAYS_PER_AISLE])
check_ranges("signs.html", r"<span class='range'>(.*?)<", starts)
check_ranges("finder.html", r"<td class='range'>(.*?)<", starts)
check_ranges("carts.html", r"<p class='range'>(.*?)<", starts)
