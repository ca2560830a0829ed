// What the tests share. In a source that's given to any of these, a bar can separate the lines.
import ./assembler
import ./histories { History }
import ./images { Image }
import ./report
import ./selection
import ./walk { Change, Walk }

pub const thermostat: Str = embed "../examples/thermostat.s"

pub fn image_of(source: Str) -> Image { assembler.assemble(source.replace("|", "\n")) }

// Runs every test of the image.
pub fn recorded(take image: Image, max_steps: Size = 10_000) -> History {
  var history = History(image)
  _ = history.run(history.image.tests(), max_steps)
  history
}

pub fn history_of(source: Str) -> History { recorded(image_of(source)) }

// Records the old program's tests, and returns the name and the reason in each line that `select`
// prints for the new one.
pub fn reasons(old_source: Str, new_source: Str) -> List<(Text, Text)> {
  (history, new_image) = (history_of(old_source), image_of(new_source))
  text = report.reasons_text(history.image, new_image, selection.select(history, new_image))
  text.lines().map(line => {
    (name, some(why)) = line.cut_text(": ") else panic("each line has a reason")
    (copy name, copy why)
  })
}

// The same, without the reasons.
pub fn names(old_source: Str, new_source: Str) -> List<Text> {
  reasons(old_source, new_source).map(((name, _)) => name)
}

// Returns the lines that `diff` prints.
pub fn differences(old_source: Str, new_source: Str) -> List<Text> {
  text = report.diff_text(image_of(old_source), image_of(new_source))
  text.lines().map(line => copy line)
}

// Returns the changes that those lines are made from.
pub fn changes(old_source: Str, new_source: Str) -> List<Change> {
  (old_image, new_image) = (image_of(old_source), image_of(new_source))
  Walk(old_image, new_image).changes()
}

// Declares arrays that each hold the address of the next. `keyword` is `const` or `var`.
pub fn ring_of_arrays(keyword: Str, prefix: Str, size: Size) -> Text {
  List.filled_by(size, n => "{keyword} {prefix}{n}: word {prefix}{(n + 1) % size}").join("|")
}
