// The aisles that the desk finder gives for a subject.
import ./catalog { Catalog, Section }
import ./layout { Layout }
import ./range { Range }
import ./spans { Span, are_apart, covers, near }
import ./subjects { Subjects, is_in_any }

// The aisles that have a book in any of a subject's ranges, in the same order as `Layout.aisles`.
pub fn aisles_for(ranges: [Range], layout: Layout, subjects: Subjects) -> List<Text> {
  claim result.all_distinct(aisle => aisle)
  claim if subjects.are_of(layout.catalog) {
    every aisle: Text {
      result.has(aisle) == any stretch in layout.stretches {
        stretch.aisle == aisle and any book in layout.catalog.books {
          stretch.section.holds(book.number) and is_in_any(ranges, book, layout.catalog)
        }
      }
    }
  }

  aisles_with(subjects.books_in(layout.catalog, ranges), layout)
}

fn aisles_with(books: [Span], layout: Layout) -> List<Text> {
  proved require are_apart(books)

  claim result.all_distinct(aisle => aisle)
  claim every aisle: Text {
    result.has(aisle) == any stretch in layout.stretches {
      stretch.aisle == aisle and holds_one_of(stretch.section, books, layout.catalog)
    }
  }

  found =
    layout.stretches.filter(stretch => reaches_section(books, stretch.section, layout.catalog))
  prove every kept in found {
    any stretch in layout.stretches {
      stretch.aisle == kept.aisle and holds_one_of(stretch.section, books, layout.catalog)
    }
  }

  prove every stretch in layout.stretches {
    if holds_one_of(stretch.section, books, layout.catalog) {
      any other in found { other.aisle == stretch.aisle }
    }
  }

  layout.aisles.filter(aisle => found.any(stretch => stretch.aisle == aisle))
}

// Whether any of these books is one of a section's own, and not an exception.
fn reaches_section(books: [Span], section: Section, catalog: Catalog) -> Bool {
  proved require are_apart(books)

  claim if catalog.agrees_with(section) { result == holds_one_of(section, books, catalog) }

  window = Span { from: section.from, to: section.to }
  near(books, window).any(span => {
    shared = span.within(window)
    catalog.books[shared.from..shared.to].any(book => book.collection == section.collection)
  })
}

spec fn holds_one_of(section: Section, books: [Span], catalog: Catalog) -> Bool {
  any at, book in catalog.books { covers(books, at) and section.holds(book.number) }
}
