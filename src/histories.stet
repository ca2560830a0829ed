// What each test touched on its last run, kept with the image that its units belong to. So a record
// can never be read against some other build.
import bitset { BitSet }
import bytes { Bytes }
import parallel
import ./envelope { Unreadable }
import ./image_file
import ./images { Image, Label }
import ./machine { Flash, Outcome }
import ./packed
import ./walk { Walk }

pub data Record {
  has_passed: Bool,
  packed_units: List<u8>,
  has_edges: Bool = false,  // older histories have only blocks and words
}

fn Record.new(has_passed: Bool, touched: BitSet) -> Record {
  Record { has_passed, packed_units: packed.pack(touched), has_edges: true }
}

fn Record.unpack(self, image: Image) -> BitSet? {
  packed.unpack(@packed_units, if @has_edges { image.unit_count() } else { image.edges_start() })
}

pub type History {
  pub readonly image: Image,
  pub readonly records: Map<Text, Record>,  // by the name of a test
}

// The body of a history's file.
data Saved { image: List<u8>, records: Map<Text, Record> }

Saved is Bytes { is_saved = true }

pub fn History.new(take image: Image) -> History { History { image, records: Map() } }

// A run whose edges weren't recorded could have taken any of them.
pub fn History.touched(self, record: Record) -> BitSet {
  var touched = record.unpack(@image) else panic("a record is checked when it's read")
  if not record.has_edges {
    _ = touched.add_range(@image.edges_start(), @image.unit_count())
  }

  touched
}

// Returns a history of the new image, with a record for each test that no change affects. The
// others have none, so they stay selected until they're run.
pub fn History.carried_to(self, new_image: Image) -> History {
  walk = Walk(@image, new_image)
  tests = new_image.tests()
  carried = parallel.map(tests, label => {
    record = try @records.get(label.name)
    touched = try walk.touched_in_new(label.name, @touched(record))
    some(Record(record.has_passed, touched))
  })

  var records = Map<Text, Record>()
  for index, record in take carried {
    if record is some(kept) { records[tests[index].name] = kept }
  }

  History { image: new_image, records }
}

// Runs these tests of the image on all cores, replaces their records, and returns how each ended.
pub fn History.run(edit self, tests: [Label], max_steps: Size) -> Map<Text, Outcome> {
  flash = Flash(@image)
  runs = parallel.map(tests, label => {
    run = flash.run(label.address, max_steps)
    (run.outcome, record_of(run))
  })

  var outcomes = Map<Text, Outcome>()
  for index, (outcome, record) in take runs {
    name = tests[index].name
    outcomes[name] = outcome
    if record is some(complete) {
      @records[name] = complete
    } else {
      _ = @records.swap_remove(name)
    }
  }

  outcomes
}

// A run that was cut short depends on more than it touched, such as the size of a constant that it
// read past, so it gets no record.
fn record_of(run: machine.Run) -> Record? {
  claim (result is none) == (run.outcome is :crashed(_, _) | :out_of_steps)

  match run.outcome {
    :passed | :failed(_, _, _) => Record(run.outcome is :passed, run.touched)
    :crashed(_, _) | :out_of_steps => none
  }
}

pub fn History.encode(self) -> List<u8> {
  saved = Saved { image: image_file.encode(@image), records: @records }
  envelope.wrap(:history, bytes.encode(saved))
}

pub fn decode(file: [u8]) -> History fails Unreadable {
  saved = bytes.try_decode<Saved>(envelope.unwrap(:history, file)) else fail :damaged(:history)
  image = image_file.decode(saved.image) catch _ { fail :damaged(:history) }
  names = saved.records.keys()
  if parallel.find_where(names, name => not is_possible(image, name, saved.records[name]))
      is not none {
    fail :damaged(:history)
  }

  History { image, records: saved.records }
}

// Returns whether the record could have come from a run of this test.
fn is_possible(image: Image, name: Str, record: Record) -> Bool {
  entry = image.test_entry(name) else return false
  touched = record.unpack(image) else return false
  touched.has(image.block_at[entry])
}
