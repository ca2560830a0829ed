// The command line. This is the only module that reads or writes files.
import cli
import io
import system
import ./assembler
import ./envelope { Kind, Unreadable }
import ./histories { History }
import ./image_file
import ./images { Image, Label }
import ./report
import ./selection

// Remembers what each firmware test touched, and picks the tests that a change could affect.
type Command =
  | build(source: cli.File, image: cli.File)  // assemble a source file into an image
  // run tests, and record what they touch
  | record(image: cli.File, history: cli.File, tests: List<Text>, RecordOptions)
  // list the tests to rerun on a new image, and why
  | select(image: cli.File, history: cli.File, SelectOptions)
  | show(history: cli.File, test_name: Text)        // list the code and data that a test touched
  | diff(old_image: cli.File, new_image: cli.File)  // list the first differences between two images

data RecordOptions {
  all: Bool,                      // run every test, and not only those that select would list
  max_steps: Size = 100_000_000,  // give up on a test after about this many instructions
}

data SelectOptions {
  names: Bool,  // print only the names of the tests
}

Command is cli.Cli
SelectOptions is cli.Cli
RecordOptions is cli.Cli

// Why a command couldn't do its job, in words for the user.
data Refusal { message: Text }

// Every history that's written is true, unless one that was read wasn't.
claim before History.encode(history) {
  history.is_true() or any histories.decode(_) returned loaded { not loaded.is_true() }
}

// An image with no tests would pass for a clean run, and leave the history with no records.
claim before selection.select(_, image) { image.has_tests() }
claim before History.encode(history) { history.image.has_tests() }

fn build(source: Path, image: Path) -> u8 {
  if io.is_same_file(source, image) {
    fail Refusal { message: "the image would replace its source" }
  }

  built = assembler.assemble(io.read_text(source)) catch assembler.SourceError(error) {
    fail Refusal { message: "{source}:{error.line}: {error.message}" }
  }

  save_image(image, image_file.encode(built))
  0
}

fn save_image(path: Path, file: [u8]) {
  if io.stat(path) is not none {
    check_replaceable(path)
    io.save(path, file)
  } else {
    // `record` may be creating a history of this name, so take turns with it.
    io.update(path, _ => {
      check_replaceable(path)
      copy file
    })
  }
}

// Refuses an ordinary file unless it's empty or an image, which may be damaged.
fn check_replaceable(path: Path) {
  found = io.stat(path) else return
  if found.kind is not :file or found.size == 0 { return }

  // A source can start with those bytes too, if its first label does.
  magic = Kind.image.magic
  if io.open(path).read_exact(0, magic.size) != magic.bytes or is_source(io.read(path)) {
    fail Refusal { message: "{path}: {Unreadable.is_not(:image)}" }
  }
}

fn is_source(file: [u8]) -> Bool {
  text = file.utf8() else return false
  _ = assembler.assemble(text) catch _ { return false }
  true
}

// Runs the named tests, or else those that `select` would list. Returns 1 if any that was asked
// about isn't known to pass.
fn record(image_path: Path, history_path: Path, names: [Text], options: RecordOptions) -> u8 {
  image = read_image_with_tests(image_path)
  wanted = if names.is_empty() { image.tests() } else { tests_named(image, names) }
  reruns_all = options.all or not names.is_empty()

  var tally = report.Tally {}
  io.update(history_path, saved => {
    var history = if saved is some(file) {
      decode_history(history_path, file)
    } else {
      History(image)
    }

    if history.image != image { history = history.carried_to(image) }

    due = wanted.filter(label => reruns_all or not history.records.has(label.name))
    outcomes = history.run(due, options.max_steps)
    tally = report.tally(history, wanted, outcomes)
    history.encode()
  })

  io.write_stdout(tally.text)
  if tally.failures == 0 { 0 } else { 1 }
}

// Returns the tests in the image's order, each once.
fn tests_named(image: Image, names: [Text]) -> List<Label> {
  tests = image.tests()
  known = Set.of(tests.map(label => label.name))
  if names.first_where(name => not known.has(name)) is some(name) {
    fail Refusal { message: "the image has no test {name}" }
  }

  wanted = Set.of(names)
  tests.filter(label => wanted.has(label.name))
}

fn select(image_path: Path, history_path: Path, options: SelectOptions) -> u8 {
  // Asking which tests to run changes nothing.
  claim never uses files except [files.read]

  image = read_image_with_tests(image_path)
  history = decode_history(
    history_path,
    io.read(history_path),
  ) catch io.Error { reason: :missing, .. } {
    io.print_error("rerun: there's no history at {history_path} yet")
    History(image)
  }

  selected = selection.select(history, image)
  io.write_stdout(
    if options.names {
      report.names_text(selected)
    } else {
      report.reasons_text(history.image, image, selected)
    }
  )

  io.print_error(report.selection_summary(history, image, selected))
  0
}

fn show(path: Path, name: Str) -> u8 {
  history = decode_history(path, io.read(path))
  found = history.records.get(name) else fail Refusal { message: "{name} has no recorded run" }
  io.write_stdout(report.touched_text(history.image, history.touched(found)))
  0
}

fn diff(old_path: Path, new_path: Path) -> u8 {
  (old_image, new_image) = (read_image(old_path), read_image(new_path))
  io.write_stdout(report.diff_text(old_image, new_image))
  0
}

fn read_image(path: Path) -> Image {
  image_file.decode(io.read(path)) catch Unreadable(why) {
    fail Refusal { message: "{path}: {why}" }
  }
}

fn read_image_with_tests(path: Path) -> Image {
  claim if succeeds { result.has_tests() }

  image = read_image(path)
  if not image.has_tests() { fail Refusal { message: "{path}: it has no tests" } }
  image
}

fn decode_history(path: Path, file: [u8]) -> History {
  histories.decode(file) catch why { fail Refusal { message: "{path}: {why}" } }
}

fn run(command: Command) -> u8 {
  match command {
    :build(source, image) => build(source.path(), image.path())
    :record(image, history, names, options) => record(image.path(), history.path(), names, options)
    :select(image, history, options) => select(image.path(), history.path(), options)
    :show(history, name) => show(history.path(), name)
    :diff(old_image, new_image) => diff(old_image.path(), new_image.path())
  }
}

fn main() -> u8 {
  command = cli.read<Command>("rerun") catch e { return cli.report(e) }
  run(command) catch failure {
    message = match failure {
      Refusal(refusal) => refusal.message
      io.Error(error) => error.unquoted()
    }

    io.report(2, "rerun: {system.unquoted_line(message)}")
  }
}
