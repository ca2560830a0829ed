// What each test touched on its last run, kept with the image that its units belong to. So a record
// can never be read against some other build.
import bitset { BitSet }
import bytes { Bytes }
import parallel
import ./envelope { Unreadable }
import ./image_file
import ./images { Image, Label }
import ./machine { Flash, Outcome }
import ./packed
import ./semantics
import ./walk { Walk }

pub data Record {
  has_passed: Bool,
  packed_units: List<u8>,
  has_edges: Bool = false,  // older histories have only blocks and words
}

fn Record.new(has_passed: Bool, touched: BitSet) -> Record {
  claim result.holds(has_passed, touched)

  Record { has_passed, packed_units: packed.pack(touched), has_edges: true }
}

spec fn Record.holds(self, has_passed: Bool, touched: BitSet) -> Bool {
  @has_passed == has_passed
    and @has_edges
    and every unit: Int { packed.has(@packed_units, unit) == touched.has(unit) }
}

pub spec fn Record.has(self, image: Image, unit: Int) -> Bool {
  packed.has(@packed_units, unit) or (not @has_edges and image.is_edge_unit(unit))
}

spec fn Record.is_within(self, image: Image, set: BitSet) -> Bool {
  every unit: Int {
    if @has(image, unit) { set.has(unit) }
  }
}

// Whether the image's test of this name ends as the record says, and touches nothing that it lacks.
pub spec fn Record.is_true(self, image: Image, name: Str) -> Bool {
  opaque
  every set: BitSet {
    if @is_within(image, set) { walk.is_record(image, name, set, @has_passed) }
  }
}

proof fn packed_record_is_true(record: Record, image: Image, name: Str, touched: BitSet) {
  require record.holds(record.has_passed, touched)
  claim if walk.is_record(image, name, touched, record.has_passed) { record.is_true(image, name) }
}

fn Record.unpack(self, image: Image) -> BitSet? {
  packed.unpack(@packed_units, if @has_edges { image.unit_count() } else { image.edges_start() })
}

pub type History {
  pub readonly image: Image,
  pub readonly records: Map<Text, Record>,  // by the name of a test
}

// The body of a history's file.
data Saved { image: List<u8>, records: Map<Text, Record> }

Saved is Bytes { is_saved = true }

// This isn't a claim on the type, since a file's records could only be checked by running them.
pub spec fn History.is_true(self) -> Bool {
  every name, record in @records { record.is_true(@image, name) }
}

pub fn History.new(take image: Image) -> History {
  claim result.is_true()

  History { image, records: Map() }
}

// A run whose edges weren't recorded could have taken any of them.
pub fn History.touched(self, record: Record) -> BitSet {
  claim every unit: Int { result.has(unit) == record.has(@image, unit) }

  var touched = record.unpack(@image) else panic("a record is checked when it's read")
  if not record.has_edges {
    _ = touched.add_range(@image.edges_start(), @image.unit_count())
  }

  touched
}

// Returns a history of the new image, with a record for each test that no change affects. The
// others have none, so they stay selected until they're run.
pub fn History.carried_to(self, new_image: Image) -> History {
  claim identical(result.image, new_image)
  claim if @is_true() { result.is_true() }

  walk = Walk(@image, new_image)
  tests = new_image.tests()
  carried = parallel.map(tests, label => @carry(label.name, walk))

  var records = Map<Text, Record>()
  for index, record in take carried {
    if record is some(kept) { records[tests[index].name] = kept }
  }

  History { image: new_image, records }
}

fn History.carry(self, name: Str, walk: Walk) -> Record? {
  proved require walk.is_of(@image, walk.new_image)
  claim if @is_true() and result is some(carried) { carried.is_true(walk.new_image, name) }

  record = try @records.get(name)
  moved = try walk.touched_in_new(name, @touched(record))
  carried = Record(record.has_passed, moved)
  proof packed_record_is_true(carried, walk.new_image, name, moved)
  carried
}

pub spec fn History.agrees_with(self, name: Str, outcome: Outcome) -> Bool {
  match outcome {
    :passed | :failed(_, _, _) =>
      @records.get(name) is some(record) and record.has_passed == (outcome is :passed)
    :crashed(_, _) | :out_of_steps => not @records.has(name)
  }
}

// Runs these tests of the image on all cores, replaces their records, and returns how each ended.
pub fn History.run(edit self, tests: [Label], max_steps: Size) -> Map<Text, Outcome> {
  require tests.all(label => @image.test_entry(label.name) == label.address)
  claim identical(@image, old @image)
  claim if (old self).is_true() { @is_true() }

  // Each test is run, and keeps no earlier record.
  claim every label in tests { result.has(label.name) }
  claim every name, outcome in result { @agrees_with(name, outcome) }

  flash = Flash(@image)
  runs = parallel.map(tests, label => run_test(flash, label, max_steps))

  var outcomes = Map<Text, Outcome>()
  for index, (outcome, record) in take runs {
    invariant if (old self).is_true() { @is_true() }
    invariant every earlier in 0..index { outcomes.has(tests[earlier].name) }
    invariant every done, ending in outcomes { @agrees_with(done, ending) }

    name = tests[index].name
    outcomes[name] = outcome
    if record is some(complete) {
      @records[name] = complete
    } else {
      _ = @records.swap_remove(name)
    }
  }

  outcomes
}

fn run_test(flash: Flash, label: Label, max_steps: Size) -> (Outcome, Record?) {
  proved require flash.is_of(flash.image)
  claim if result.1 is some(record) and flash.image.test_entry(label.name) == label.address {
    record.is_true(flash.image, label.name)
  }

  run = flash.run(label.address, max_steps)
  (run.outcome, record_of(run))
}

// A run that was cut short depends on more than it touched, such as the size of an array that it
// read past, so it gets no record.
fn record_of(run: machine.Run) -> Record? {
  claim (result is none) == (run.outcome is :crashed(_, _) | :out_of_steps)

  match run.outcome {
    :passed | :failed(_, _, _) => Record(run.outcome is :passed, run.touched)
    :crashed(_, _) | :out_of_steps => none
  }
}

pub fn History.encode(self) -> List<u8> {
  saved = Saved { image: image_file.encode(@image), records: @records }
  envelope.wrap(:history, bytes.encode(saved))
}

pub fn decode(file: [u8]) -> History fails Unreadable {
  saved = bytes.try_decode<Saved>(envelope.unwrap(:history, file)) else fail :damaged(:history)
  image = image_file.decode(saved.image) catch _ { fail :damaged(:history) }
  names = saved.records.keys()
  if parallel.find_where(names, name => not is_possible(image, name, saved.records[name]))
      is not none {
    fail :damaged(:history)
  }

  History { image, records: saved.records }
}

// Returns whether the record could have come from a run of this test.
fn is_possible(image: Image, name: Str, record: Record) -> Bool {
  entry = image.test_entry(name) else return false
  touched = record.unpack(image) else return false
  touched.has(image.block_at[entry])
}
