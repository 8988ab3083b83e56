// Which books a subject's range holds. The signs' subjects and the finder's both come from here.
import ./call_number { CallNumber }
import ./catalog { Book, Catalog }
import ./collection { Collection }
import ./range { Range }
import ./sort_key { begins_with_parts }
import ./spans { Span, are_apart, covers, near }

// A subject may hold a book by its whole call number, or if it's classed, without its prefix.
pub type Way = whole | unprefixed

pub spec fn holds(range: Range, way: Way, book: Book, catalog: Catalog) -> Bool {
  match way {
    :whole => range.holds(book.number)
      and catalog.collections.rows.get(book.collection) is some(row)
      and admits(row, range.start)
    :unprefixed => unprefixed(book, catalog) is some(rest)
      and range.holds(rest)
      and not splits_word(range, book, catalog)
  }
}

// Whether a subject that starts at `from` may hold a collection's books by their whole call
// numbers. A classed prefix is no class, so Medicine's R mustn't take REF KF156.
fn admits(collection: Collection, from: CallNumber) -> Bool {
  if collection.is_classed and collection.prefix is :parts(start) {
    begins_with_parts(from.key, start.first_word())
  } else {
    true
  }
}

fn unprefixed(book: Book, catalog: Catalog) -> CallNumber? {
  row = catalog.collections.rows[book.collection]
  if row.is_classed and row.prefix is :parts(prefix) { book.number.without(prefix) } else { none }
}

// Standing alone, B123 has the word B and a class. But in J B123 it's one longer word, which a
// subject that ends in the whole word B mustn't take.
fn splits_word(range: Range, book: Book, catalog: Catalog) -> Bool {
  range.ending == :whole_word
    and catalog.collections.rows[book.collection].prefix is :parts(prefix)
    and book.number.key.strip_prefix(prefix.key) is some(filed)
    and filed.starts_with(range.end.key)
    and not begins_with_parts(filed, range.end.key)
}

// The catalog's book at `at`, and its call number without its prefix. Its collection is repeated
// here so that a wide subject needn't visit every book.
data Entry { at: Size, collection: Size, rest: CallNumber }

// An index of a catalog. `runs` divides its books wherever the collection changes, and `entries`
// has the classed ones, in the order that they'd have without their prefixes.
pub type Holdings { runs: List<Span>, entries: List<Entry> }
  claim are_apart(@runs)
  claim every i in 0..@entries.size {
    every j in i..@entries.size { @entries[i].rest.key <= @entries[j].rest.key }
  }

pub spec fn Holdings.is_of(self, catalog: Catalog) -> Bool {
  are_runs_of(@runs, catalog, catalog.books.size)
    and are_entries_of(@entries, catalog, catalog.books.size)
}

// Whether the runs cover the first `size` books, and each keeps to one collection.
spec fn are_runs_of(runs: [Span], catalog: Catalog, size: Int) -> Bool {
  (every at in 0..size { covers(runs, at) }) and every run in runs {
    run.from < run.to <= min(size, catalog.books.size) and every at in run.from..run.to {
      catalog.books[at].collection == catalog.books[run.from].collection
    }
  }
}

spec fn are_entries_of(entries: [Entry], catalog: Catalog, size: Int) -> Bool {
  (every entry in entries {
    entry.at < catalog.books.size and unprefixed(catalog.books[entry.at], catalog) == entry.rest
  })
    and every at, book in catalog.books {
      at >= size or unprefixed(book, catalog) is none or has_entry(entries, at)
    }
}

spec fn has_entry(entries: [Entry], at: Int) -> Bool {
  any entry in entries { entry.at == at }
}

pub fn Holdings.of(catalog: Catalog) -> Holdings {
  claim result.is_of(catalog)

  Holdings { runs: runs_of(catalog), entries: entries_of(catalog) }
}

fn runs_of(catalog: Catalog) -> List<Span> {
  claim are_apart(result) and are_runs_of(result, catalog, catalog.books.size)

  var runs = List<Span>(), from: Size = 0
  while from < catalog.books.size {
    invariant from <= catalog.books.size and are_apart(runs) and are_runs_of(runs, catalog, from)

    rest = catalog.books[from..]
    size = rest.find_where(book => book.collection != rest[0].collection) else rest.size
    runs.push(Span { from, to: from + size })
    from += size
  }

  runs
}

fn entries_of(catalog: Catalog) -> List<Entry> {
  claim are_entries_of(result, catalog, catalog.books.size)
  claim every i in 0..result.size {
    every j in i..result.size { result[i].rest.key <= result[j].rest.key }
  }

  var entries = List<Entry>()
  for at, book in catalog.books {
    invariant are_entries_of(entries, catalog, at)

    if unprefixed(book, catalog) is some(rest) {
      entries.push(Entry { at, collection: book.collection, rest })
    }
  }

  entries.sort_with((a, b) => a.rest.key < b.rest.key)
  entries
}

// The books that a range holds in one way.
pub fn Holdings.held_by(self, catalog: Catalog, range: Range, way: Way) -> List<Span> {
  claim if @is_of(catalog) { are_held(result, range, way, catalog) }

  match way {
    :whole => @held_whole(catalog, range)
    :unprefixed => @held_unprefixed(catalog, range)
  }
}

pub spec fn are_held(spans: [Span], range: Range, way: Way, catalog: Catalog) -> Bool {
  (every span in spans { span.from <= span.to <= catalog.books.size })
    and every at, book in catalog.books { covers(spans, at) == holds(range, way, book, catalog) }
}

fn Holdings.held_whole(self, catalog: Catalog, range: Range) -> List<Span> {
  claim if @is_of(catalog) { are_held(result, range, :whole, catalog) }

  in_range = catalog.span_of(range)
  nearby = near(@runs, in_range)
  admitted = nearby.filter(run => {
    admits(catalog.collections.rows[catalog.books[run.from].collection], range.start)
  })

  prove if @is_of(catalog) {
    every at in in_range.from..in_range.to { covers(nearby, at) }
  }

  prove if @is_of(catalog) {
    every at in in_range.from..in_range.to {
      covers(admitted, at) == holds(range, :whole, catalog.books[at], catalog)
    }
  }

  admitted.map(run => run.within(in_range))
}

fn Holdings.held_unprefixed(self, catalog: Catalog, range: Range) -> List<Span> {
  claim if @is_of(catalog) { are_held(result, range, :unprefixed, catalog) }

  from = @entries.partition_point(entry => entry.rest.key < range.start.key)
  size = @entries[from..].partition_point(entry => range.reaches(entry.rest))
  spans_of(@entries[from..from + size], catalog, range)
}

// The collections take turns among the entries, but each one's books mostly follow on. So growing
// each one's latest span leaves few to fill in and sort, however wide the subject is.
fn spans_of(entries: [Entry], catalog: Catalog, range: Range) -> List<Span> {
  claim every span in result { span.from <= span.to <= catalog.books.size }
  claim every at, book in catalog.books {
    covers(result, at) == (has_entry(entries, at) and not splits_word(range, book, catalog))
  }

  var spans = List<Span>(), latest = List<Size?>.filled(catalog.collections.rows.size, none)
  for done, entry in entries {
    invariant every span in spans { span.from <= span.to <= catalog.books.size }
    invariant every at, book in catalog.books {
      covers(spans, at)
        == (has_entry(entries[..done], at) and not splits_word(range, book, catalog))
    }

    if splits_word(range, catalog.books[entry.at], catalog) { continue }
    if latest[entry.collection] is some(open) and spans[open].to == entry.at {
      spans[open].to += 1
    } else {
      latest[entry.collection] = spans.size
      spans.push(Span { from: entry.at, to: entry.at + 1 })
    }
  }

  spans
}
