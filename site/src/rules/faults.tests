import ./hardware { Bench }
import ./notation
import ./samples { Row, sequence_from, small_sequences }

fn jams_of(text: Str) -> List<Text> {
  jams(notation.read(text)).map(jam => {
    "{jam.stroke.step + 1} {jam.stroke.name()} {jam.calling.name()} {jam.holding.name()}"
  })
}

fn false_starts_in(text: Str) -> List<Text> {
  false_starts(notation.read(text)).map(it => "{it.stroke.name()} in {it.step + 1}")
}

test "cylinders that return in the order they went out don't jam" {
  for text in ["A+ A-", "A+ B+ A- B-", "A+ B+ C+ A- B- C-", "(A+ B-) (A- B+)"] {
    expect jams_of(text).is_empty() and false_starts_in(text).is_empty()
  }
}

test "the textbook clamp and drill jams twice" {
  expect jams_of("A+ B+ B- A-") == ["1 A+ a0 b0", "3 B− b1 a1"]
  expect false_starts_in("A+ B+ B- A-").is_empty()
}

test "a switch in series opposes only when its partners are pressed too" {
  // b0 is pressed when A+ is due, but A− also needs c1.
  expect jams_of("A+ B+ (B- C+) A- C-") == ["3 B− b1 a1"]
}

test "a rod that reaches one end twice has two switches there" {
  expect jams_of("A+ B+ A- A+ B- A-").has("5 B− a1′ a1")
}

test "a switch that is pressed at rest sets its stroke off early" {
  expect false_starts_in("A+ A- B+ B-") == ["B+ in 1"]
  expect false_starts_in("A+ A- B+ B- C+ C-") == ["B+ in 1", "C+ in 1"]
  expect jams_of("A+ A- B+ B-") == ["2 A− a1 b0", "4 B− b1 a0"]
}

test "a signal that holds a valve stops a false start, for as long as it lasts" {
  // In step 1, a0 calls for C+ and b0 for C−. It is a0 that is let go first.
  expect false_starts_in("A+ B+ A- C+ B- C-").is_empty()

  // Here b0 calls for C+, and a0 for C−.
  expect false_starts_in("A+ B+ B- C+ A- C-") == ["C+ in 1"]

  // B+ is due in step 2, but b0 sends it as soon as A has left a0.
  expect false_starts_in("A+ B+ A- B- B+ B-") == ["B+ in 1"]
}

test "a cycle that is written out twice doesn't wait for Start" {
  for text in ["A+ A- A+ A-", "A+ B+ A- B- A+ B+ A- B-"] {
    expect jams_of(text).is_empty() and false_starts_in(text) == ["A+ in 1"]
  }
}

test "jams come in order, and their two switches differ by name" (first: Row, others: List<Row>) {
  found = jams(sequence_from(first, others))
  steps = found.map(jam => jam.stroke.step)
  expect steps == steps.sorted()
  expect found.all(jam => jam.calling.name() != jam.holding.name())
}

fn releases_in(text: Str) -> List<Text> {
  sequence = notation.read(text)
  jams(sequence).filter_map(jam => {
    release_of(sequence, jam).map(release => "{release.name()} frees {jam.stroke.name()}")
  })
}

test "a valve that has shifted stays so, and its rod may leave after its signal has gone" {
  expect releases_in("(A+ B+ C+) C- A- A+ B- (A- C+) B+ (B- C-)").has("C+ frees A+")
}

test "a stroke that is itself jammed frees another only if it is freed first" {
  expect releases_in("(A+ B+ C+) A- B- C-") == ["A+ frees B+", "B+ frees C+"]

  // A+ would free B+, but is held by c0 for good.
  expect jams_of("(A+ B+) C+ C- A- B-")[..2] == ["1 A+ b0 c0", "1 B+ b0 a0"]
  expect releases_in("(A+ B+) C+ C- A- B-").is_empty()
}

test "a stroke frees nothing if it lets the calling signal go too, or if another still opposes" {
  // B+ leaves b0′, which opposes A−, but also b0, which calls for it.
  expect jams_of("A+ B+ B- (A- B+) B-").has("4 A− b0 b0′")
  expect releases_in("A+ B+ B- (A- B+) B-").is_empty()

  // A+ leaves a0, but b0 calls for C− too.
  expect jams_of("(A+ C+) A- C- B+ C+ B- C-").has("1 C+ c0′ a0")
  expect releases_in("(A+ C+) A- C- B+ C+ B- C-").is_empty()
}

// Lets the due rods whose valves have shifted leave in every order. It gives each order that ends
// with the wanted shift.
fn freeing_orders(bench: Bench, due: [(Size, End)], wanted: (Size, End)) -> List<List<Size>> {
  var settled = copy bench
  if settled.settle().has(wanted) { return [[]] }

  var orders = List<List<Size>>()
  for (rod, to) in due {
    if settled.valves[rod] != to or settled.rods[rod] is none { continue }
    for rest in freeing_orders(settled.with_rod(rod, none), due, wanted) {
      orders.push([rod] + rest)
    }
  }

  orders
}

fn expect_releases_as_modeled(sequence: Sequence) {
  for jam in jams(sequence) {
    var bench = Bench.direct(sequence)
    bench.help_to(sequence, jam.stroke.step)
    due = hardware.moves_in(sequence, jam.stroke.step)
    orders = freeing_orders(bench, due, (jam.stroke.cylinder, jam.stroke.to))
    expect release_of(sequence, jam)?.cylinder == orders.min_by(order => order.size)?.last()
  }
}

test "a jam may only be late just if some order of leaving frees it on the hardware" (
  first: Row,
  others: List<Row>,
) {
  expect_releases_as_modeled(sequence_from(first, others))
}

fn going_first(row: Row) -> Row {
  Row { ..row, times: (0, row.times.1, row.times.2, row.times.3) }
}

test "the same goes when five rods share a step" (rows: (Row, Row, Row, Row, Row)) {
  all = [rows.0, rows.1, rows.2, rows.3, rows.4].map(going_first)
  expect_releases_as_modeled(sequence_from(all[0], all[1..]))
}

test "the same goes for every small sequence" {
  for sequence in small_sequences() { expect_releases_as_modeled(sequence) }
}
