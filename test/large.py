#!/usr/bin/env python3
# Runs the built program, $PROGRAM, on the catalog of a very large branch, and on a smaller one with
# Library of Congress numbers. Then it reads the summary and the three pages as a person would, and
# looks for every book. A third run has a list of collections, and only its summary is read.
# Each is run again with --capitals. It shares no code with the program.
import bisect
import html
import itertools
import os
import random
import re
import subprocess
import sys
from collections import Counter, namedtuple
from dataclasses import dataclass
from decimal import Decimal

BOOKS = int(sys.argv[1]) if len(sys.argv) > 1 else 200_000
BOOKS_PER_BAY, BAYS_PER_AISLE = 200, 20
rng = random.Random(1)

Bay = namedtuple("Bay", "aisle name start stop")


@dataclass
class Book:
    text: str
    position: list
    is_on_loan: bool
    subjects: list


def some(characters, least, most):
    return "".join(rng.choices(characters, k=rng.randint(least, most)))


def invent_dewey():
    if rng.random() < 0.3:
        return f"{rng.choice(['B', 'BOARD', 'FIC', 'J FIC'])} {some('ABEMNS', 1, 7)}"
    text = f"{rng.choice(['', '', 'J ', 'REF '])}{rng.randrange(0, 1000, 7):03}"
    if rng.random() < 0.8:
        text += "." + some("0159", 1, 4)
    if rng.random() < 0.9:
        text += " " + some("ABS", 1, 2) + some("0159", 0, 3)
        if rng.random() < 0.3:
            text += f" {rng.choice(['v.', 'v', 'no', 'Book'])}{rng.randint(1, 12)}"
    return text


def invent_lc():
    text = rng.choice(["E", "Q", "QA", "REF E", "REF QA"]) + rng.choice("179") + some("06", 0, 3)
    if rng.random() < 0.5:
        text += "." + some("0159", 1, 3)
    for gap in [rng.choice([".", " ."]), " "][: rng.randint(0, 2)]:
        text += gap + some("ABS", 1, 1) + some("0159", 1, 3)
    if rng.random() < 0.5:
        text += f" {rng.randint(1998, 2001)}"
    return text


def words(text):
    text = re.sub(r" (v|V(?=\.)|no|NO|Book|BOOK)\.?(?=\d)", r" \1 ", text)
    text = re.sub(r"^((?:REF )?[EQ]A?)(?=\d)", r"\1 ", text)
    return re.sub(r"\.(?=[A-Z])", " ", text).upper().split()


def position(text):
    """For each part, its letters and its value. Digits after letters are a decimal."""
    parts = []
    for part in words(text):
        letters = part.rstrip("0123456789.")
        parts.append((letters, Decimal(f"0.{part[len(letters):]}0" if letters else part)))
    return parts


def collection(book):
    return re.match(r"J FIC|[A-Z]*", book.text)[0]


def reaches(end, is_exact, book):
    """Whether the book comes no later than a range's end, or begins with it."""
    end_parts = position(end)
    if book.position <= end_parts:
        return True
    if is_exact or book.position[: len(end_parts) - 1] != end_parts[:-1]:
        return False
    word, end_word = words(book.text)[len(end_parts) - 1], words(end)[-1]
    if end_word.isdigit():  # v.10 doesn't begin with v.1, nor QA76 with QA7.
        return word.partition(".")[0] == end_word
    return word.startswith(end_word)


def leading(books):
    counts = Counter(book.subjects[-1] for book in books if book.subjects)
    return [name for name, _ in counts.most_common(3)]  # Ties stay in the order they were met.


def read_page(name):
    with open(f"signs/{name}.html", encoding="utf-8") as file:
        return file.read()


def find(pattern, page):
    return [tuple(map(html.unescape, found)) for found in re.findall(pattern, page, re.DOTALL)]


class Branch:
    def __init__(self, scheme, texts, subjects):
        self.scheme, self.subjects = scheme, subjects
        self.catalog = [
            Book(text, position(text), rng.random() < 0.2, self.subjects_of(text)) for text in texts
        ]
        self.books = sorted(self.catalog, key=lambda book: book.position)
        self.positions = [book.position for book in self.books]
        starts = {self.count_before(book.position) for book in self.books[::BOOKS_PER_BAY]}
        for opening, first in self.lend_at_openings():
            starts = {start for start in starts if not opening <= start < first} | {first}
        self.firsts = sorted(starts)
        starts = [0] + [self.start_with_loans(*pair) for pair in zip(self.firsts, self.firsts[1:])]
        assert starts != self.firsts, "some loan has to change bays"

        # The call numbers come back to the first aisles for the last quarter of the bays.
        aisles = max(len(starts) * 3 // 4 // BAYS_PER_AISLE, 2)
        self.bays = [
            Bay(str(at // BAYS_PER_AISLE % aisles + 1), f"B{at + 1}", start, stop)
            for at, (start, stop) in enumerate(zip(starts, starts[1:] + [len(self.books)]))
        ]
        self.aisles = list(dict.fromkeys(bay.aisle for bay in self.bays))

    def count_before(self, place):
        return bisect.bisect_left(self.positions, place)

    def count_copies(self, book):
        return bisect.bisect_right(self.positions, book.position) - self.count_before(book.position)

    def subjects_of(self, text):
        """The names of the subjects that hold a book, from the widest."""
        parts = [word.partition(".")[0] for word in words(text)]
        starts = dict.fromkeys(" ".join(parts[:size]) for size in (1, 2))
        return [self.subjects[start] for start in starts if start in self.subjects]

    def lend_at_openings(self):
        """Lends each collection's first few books, and returns where they start and stop.
        In every other collection the very first book stays in, so that no loan should move."""
        names = [collection(book) for book in self.books]
        openings = [at for at in range(1, len(names)) if names[at] != names[at - 1]]
        spans = []
        for count, opening in enumerate(openings):
            stop = opening
            for step in range(3):
                start, stop = stop, stop + self.count_copies(self.books[stop])
                for book in self.books[start:stop]:
                    book.is_on_loan = step > 0 or count % 2 == 0
            spans.append((opening, stop))
        return spans

    def start_with_loans(self, previous, first):
        """A bay that opens a collection takes the loans that sort before its first book."""
        name, start = collection(self.books[first]), first
        while collection(book := self.books[start - 1]) == name:
            if not book.is_on_loan or book.position <= self.positions[previous]:
                return first
            start -= 1
        return start

    def run(self, *options):
        self.uses_capitals = "--capitals" in options
        with open("catalog.csv", "w") as file:
            file.write("call_number,status\n")
            for book in self.catalog:
                file.write(f"{book.text},{'on loan' if book.is_on_loan else ''}\n")
        with open("bays.csv", "w") as file:
            file.write("aisle,bay,first_book\n")
            for bay, first in zip(self.bays, self.firsts):
                file.write(f"{bay.aisle},{bay.name},{self.books[first].text}\n")
        with open("subjects.csv", "w") as file:
            file.write("from,to,subject\n")
            file.writelines(f"{start},,{name}\n" for start, name in self.subjects.items())

        command = [os.environ["PROGRAM"], "catalog.csv", "bays.csv", "subjects.csv"]
        command += ["--out", "signs", "--scheme", self.scheme, *options]
        run = subprocess.run(command, capture_output=True, encoding="utf-8")
        assert run.returncode == 0, run.stderr
        return run.stdout

    def read_range(self, text):
        """Where the books that a printed range holds start and stop."""
        ends = text.removesuffix(" exactly").split(" – ")
        assert not self.uses_capitals or all(end == end.upper() for end in ends), text
        is_exact = text.endswith(" exactly")
        stop = bisect.bisect_left(
            self.books, True, key=lambda book: not reaches(ends[-1], is_exact, book)
        )
        return self.count_before(position(ends[0])), stop

    def check_bays(self, printed, bays):
        """Each range has to hold just the books of the aisle and bay that are printed beside it."""
        assert len(printed) == len(bays)
        for (aisle, name, text, *_), bay in zip(printed, bays):
            assert (aisle, name, *self.read_range(text)) == bay, (aisle, name, text, bay)

    def check_summary(self, summary):
        rows = [re.split(r" {2,}", line.strip()) for line in summary.splitlines()[1:]]
        self.check_bays([(aisle, name, text) for aisle, name, _, text, *_ in rows], self.bays)
        for (_, _, count, _, *subjects), bay in zip(rows, self.bays):
            books = self.books[bay.start : bay.stop]
            assert (count, "".join(subjects)) == (f"{len(books):,}", ", ".join(leading(books))), bay

    def check_signs(self):
        signs = re.findall(r"<h1>Aisle (.*?)</h1>(.*?)</section>", read_page("signs"), re.DOTALL)
        assert [aisle for aisle, _ in signs] == self.aisles
        runs = [list(run) for _, run in itertools.groupby(self.bays, key=lambda bay: bay.aisle)]
        for aisle, sign in signs:
            panels = find(r"<p class='range \w+'>(.*?)<.*?'subjects'>(.*?)<(.*?)</ul>", sign)
            own_runs = [run for run in runs if run[0].aisle == aisle]
            for (text, subjects, items), run in zip(panels, own_runs, strict=True):
                start, stop = run[0].start, run[-1].stop
                assert self.read_range(text) == (start, stop), (aisle, text)
                assert subjects == " · ".join(leading(self.books[start:stop])), (aisle, subjects)
                listed = find(r"<li>Bay (.*?): <span class='range'>(.*?)<", items)
                self.check_bays([(aisle, name, text) for name, text in listed], run)

    def check_finder(self):
        page = read_page("finder")
        rows = find(r"<td class='range'>([^<]*)</td>" + r"<td>([^<]*)</td>" * 3, page)
        self.check_bays([(aisle, name, text) for text, aisle, name, _ in rows], self.bays)
        places = {}
        for (*_, subjects), bay in zip(rows, self.bays):
            books = self.books[bay.start : bay.stop]
            assert subjects == " · ".join(leading(books)), (bay, subjects)
            for name in {name for book in books for name in book.subjects}:
                places.setdefault(name, set()).add(bay.aisle)
        assert find(r"<tr><td>([^<]*)</td><td>([^<]*)</td></tr>", page) == [
            (name, ", ".join(aisle for aisle in self.aisles if aisle in places[name]))
            for name in sorted(places)
        ]

    def check_carts(self):
        heading = r"<h2>Aisle (.*?), bay (.*?)</h2>\n<p class='range'>(.*?)</p>"
        labels = find(heading + r"\n<p>(.*?)</p>" * 3, read_page("carts"))
        self.check_bays(labels, self.bays)
        for (_, _, _, first, last, count), bay in zip(labels, self.bays):
            books = self.books[bay.start : bay.stop]
            assert first == f"First: {self.with_copies(books[0])}", (bay, first)
            assert last == f"Last: {self.with_copies(books[-1])}", (bay, last)
            loans = sum(book.is_on_loan for book in books)
            room = f", leave room for {loans:,} on loan" if loans else ""
            assert count == f"{len(books):,} book{'s' * (len(books) > 1)}{room}", (bay, count)

    def with_copies(self, book):
        copies = self.count_copies(book)
        return book.text if copies == 1 else f"{book.text} (all {copies:,})"


class ListedBranch(Branch):
    """Its bays' file takes a row from each collection in turn. Only J is classed."""

    PREFIXES = ["J FIC", "*", "091", "J", "", "B", "DVD"]

    def __init__(self, texts, subjects):
        super().__init__("dewey", texts, subjects)
        self.prefixes = [self.prefix_of(book) for book in self.books]
        columns = [self.bays_of(prefix) for prefix in self.PREFIXES]
        self.shelves = [bay for row in itertools.zip_longest(*columns) for bay in row if bay]
        self.firsts = [held[0] for held in self.shelves]
        self.bays = [
            Bay(str(at // BAYS_PER_AISLE + 1), f"B{at + 1}", held[0], held[-1] + 1)
            for at, held in enumerate(self.shelves)
        ]

    def begins(self, prefix, book):
        parts = position(prefix)
        return book.position[: len(parts)] == parts

    def prefix_of(self, book):
        found = [each for each in self.PREFIXES if each.strip("*") and self.begins(each, book)]
        return max(found, key=len, default="" if book.text[0].isdigit() else "*")

    def subjects_of(self, text):
        is_classed = text.startswith("J ") and not text.startswith("J FIC ")
        return (super().subjects_of(text[2:]) if is_classed else []) + super().subjects_of(text)

    def bays_of(self, prefix):
        own = [at for at, each in enumerate(self.prefixes) if each == prefix]
        bays = []
        for at in own:
            is_full = not bays or len(bays[-1]) >= BOOKS_PER_BAY
            if is_full and self.count_before(self.positions[at]) == at:
                bays.append([])
            bays[-1].append(at)
        return bays

    def check_summary(self, summary):
        assert " except 091" in summary and " except J FIC, J" in summary
        rows = [re.split(r" {2,}", line.strip()) for line in summary.splitlines()[1:]]
        for row, bay, held in zip(rows, self.bays, self.shelves, strict=True):
            aisle, name, collection, count, text, *subjects = row
            span, _, listed = text.partition(" except ")
            assert (aisle, name, *self.read_range(span)) == bay, row
            exceptions = listed.split(", ") if listed else []
            assert held == [
                at
                for at in range(bay.start, bay.stop)
                if not any(self.begins(prefix, self.books[at]) for prefix in exceptions)
            ], row
            assert (collection, count) == (f"Shelf-{self.prefixes[bay.start]}", f"{len(held):,}"), row
            assert "".join(subjects) == ", ".join(leading(self.books[at] for at in held)), row

    def check(self):
        with open("collections.csv", "w") as file:
            file.write("prefix,name,classed\n")
            for prefix in self.PREFIXES:
                file.write(f"{prefix},Shelf-{prefix},{'yes' if prefix == 'J' else ''}\n")
        self.check_summary(self.run("--collections", "collections.csv"))
        self.check_summary(self.run("--collections", "collections.csv", "--capitals"))


def check(scheme, texts, subjects):
    branch = Branch(scheme, texts, subjects)
    for options in [], ["--capitals"]:
        branch.check_summary(branch.run(*options))
        branch.check_signs()
        branch.check_finder()
        branch.check_carts()


classes = {f"{number:03}": f"Class {number:03}" for number in range(1000)}
collections = {"J FIC": "Fiction", "J": "Junior", "FIC": "Fiction", "B": "Biography"}
check("dewey", [invent_dewey() for _ in range(BOOKS)], classes | collections)

lc_subjects = {"QA 76": "Computing", "QA": "Mathematics", "E": "History", "REF E": "History"}
check("lc", [invent_lc() for _ in range(BOOKS // 10)], lc_subjects)

junior = {"J 700": "Drawing", "J FIC": "Stories", "B": "Biography"}
ListedBranch([invent_dewey() for _ in range(BOOKS)], classes | junior).check()
