# Notes

## Open questions about the spec
- **Which call numbers does the library use?** The spec doesn't say. Dewey is assumed, with
  collections such as `FIC` and `J`, and Library of Congress numbers are an option.
- **Which bay is the right one for a book on loan that sorts between two bays?** It goes at the end
  of the earlier bay, since staff named the later one's first book. But if the later bay opens the
  loan's collection, it goes there.
- **What if copies of one call number stand on both sides of a boundary?** No range can separate
  them, and the input doesn't show it. They all belong to the later bay.

## Rules that must always hold
1. Every cataloged book, on the shelf or on loan, is in exactly one bay's range and one aisle's.
2. That range is the right one: it sends the reader to where the book is shelved.
3. A boundary is never shortened so far that it stops separating the books on either side.
4. A boundary is no longer than it has to be, and no range reads backwards.
5. Call numbers sort by their parts: decimals as decimals, and whole numbers by their value.
6. If the input has a mistake, I'm told where, and the signs that I had are left alone.
