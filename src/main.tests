// These helpers run the real main on a simulated machine. The examples are tested here, and each
// kind of rule has a file of its own in command/.
import server/scenarios { CommandResult, read_file, run_command, write_file }
import ./samples { csv_of }

pub const command = "catalog.csv bays.csv subjects.csv --out signs"

pub const listed_command =
  "catalog.csv bays.csv subjects.csv --collections collections.csv --out signs"

pub const example_catalog: Str = embed "../example/catalog.csv"
pub const example_bays: Str = embed "../example/bays.csv"
const example_subjects: Str = embed "../example/subjects.csv"
const branch_catalog: Str = embed "../example/branch/catalog.csv"
const branch_bays: Str = embed "../example/branch/bays.csv"
const branch_collections: Str = embed "../example/branch/collections.csv"

pub const example_files: List<(Text, Text)> = [
  ("catalog.csv", example_catalog),
  ("bays.csv", example_bays),
  ("subjects.csv", example_subjects),
]

pub const branch_files: List<(Text, Text)> = [
  ("catalog.csv", branch_catalog),
  ("bays.csv", branch_bays),
  ("subjects.csv", example_subjects),
  ("collections.csv", branch_collections),
]

pub fn with_files(files: [(Text, Text)], scene: fn()) {
  scenarios.run(main, autostart: false, files: files.map(file => (file.0[..], file.1.bytes)), scene)
}

pub fn with_example(scene: fn()) { with_files(example_files, scene) }
pub fn with_empty_disk(scene: fn()) { with_files([], scene) }

pub fn write_catalog(rows: [Text]) {
  write_file("catalog.csv", csv_of("call_number,status", rows))
}

pub fn write_bays(rows: [Text]) { write_file("bays.csv", csv_of("aisle,bay,first_book", rows)) }
pub fn write_subjects(rows: [Text]) { write_file("subjects.csv", csv_of("from,to,subject", rows)) }

pub fn write_collections(rows: [Text]) {
  write_file("collections.csv", csv_of("prefix,name", rows))
}

pub fn write_classed_collections(rows: [Text]) {
  write_file("collections.csv", csv_of("prefix,name,classed", rows))
}

pub fn saved_pages() -> List<Text?> {
  ["signs", "finder", "carts"].map(name => read_file("signs/{name}.html"))
}

test "the example's ranges" with scenarios {
  with_example(() => {
    expect run_command(command) == CommandResult {
      stdout: """
        Aisle  Bay  Books  Range           Leading subjects
        1      A        5  001 – 398       Psychology, General knowledge, Computing
        1      B        8  523 – 641.55    Food & cooking, Nature, Astronomy
        2      A        4  641.59 – 796    Food & cooking, Arts, Sport & games
        2      B        4  822 – 973       History, Literature, Travel
        3      A        4  FIC – FIC MO    Fiction
        3      B        4  FIC MU – FIC W  Fiction

        """,
    }
  })
}

test "the branch example's ranges" with scenarios {
  with_files(branch_files, () => {
    expect run_command(listed_command) == CommandResult {
      stdout: """
        Aisle  Bay  Collection          Books  Range                Leading subjects
        1      A    Fiction                 2  A – E except DVD
        1      B    Fiction                 2  M – W
        1      B    Films                   1  DVD
        2      A    Nonfiction              2  001 – 398 except 92  General knowledge, Folk tales
        2      B    Nonfiction              2  523 – 940            Astronomy, History
        2      B    Biography               2  92                   Biography
        3      A    Children's fiction      1  J FIC
        3      B    Children                3  J except J FIC       Folk tales, Nature

        """,
    }
  })
}
