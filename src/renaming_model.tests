// Renames and edits variables that hold each other's addresses, and checks every line of the
// reports.
import random { Rng }
import ./helpers { differences, reasons }
import ./plain

const layer_size = 3
const variable_count = 4 * layer_size
const word_count = 3  // in each variable

type Value = number(Int) | variable(Int)

// Test `n` starts at the variable `starts[n]`, and loads its word `n % word_count`. It does the
// same with each variable that this leads to, up to `depth` times.
data Build { names: List<Text>, words: List<List<Value>>, starts: List<Int>, depth: Size }

fn Build.text(self, value: Value) -> Text {
  match value {
    :number(number) => "{number}"
    :variable(id) => @names[id]
  }
}

// Returns the variables that a test loads from.
fn Build.path(self, test_index: Int) -> List<Int> {
  var path: List<Int> = [@starts[test_index]]
  while path.size < @depth
      and @words[path[path.size - 1]][test_index % word_count] is :variable(next) {
    path.push(next)
  }

  path
}

// Both builds have the loads that the original needs.
fn Build.source(self, original: Build) -> Text {
  var source = ""
  for n, id in @starts {
    loads = "load r1, r1, {n % word_count}\n".repeat(original.path(n).size)
    source.add("test t{n}: set r1, {@names[id]}\n{loads}ret\n")
  }

  for id, words in @words {
    source.add("var {@names[id]}: word {words.map(word => @text(word)).join(", ")}\n")
  }

  source
}

// Checks diff and select, given the new variable that each old one is to be compared with.
fn check_reports(original: Build, edited: Build, partners: Map<Int, Int>) {
  var lines = Map<Int, Text>(), words = Map<(Int, Int), Text>()
  for n, from in original.starts {
    if partners.get(from) == edited.starts[n] { continue }
    (was, now) = (original.names[from], edited.names[edited.starts[n]])
    lines[n] = "t{n} was `set r1, {was}` and is now `set r1, {now}`"
  }

  for id, name in original.names {
    partner = partners.get(id) else continue
    for offset, was in original.words[id] {
      now = edited.words[partner][offset]
      is_same = match (was, now) {
        (:variable(from), :variable(to)) => partners.get(from) == to
        else => was == now
      }

      if is_same { continue }
      words[(id, offset)] =
        "{name}[{offset}] was {original.text(was)} and is now {edited.text(now)}"
    }
  }

  (old_source, new_source) = (original.source(original), edited.source(original))
  expect differences(old_source, new_source) == lines.values() + words.values()

  var due = List<(Text, Text)>()
  for n in 0..original.starts.size {
    met = original.path(n).filter_map(id => copy words.get((id, n % word_count)))
    if (lines.get(n) else met.first()) is some(why) { due.push(("t{n}", why)) }
  }

  expect reasons(old_source, new_source) == due
}

fn new_names(edit rng: Rng) -> List<Text> {
  List.filled_by(variable_count, id => if rng.below(6) == 0 { "v{id}" } else { "w{id}" })
}

fn in_same_layer(edit rng: Rng, id: Int) -> Int { id - id % layer_size + rng.below(layer_size) }

// A word leads only to a later layer, and an edit stays within one. So counting again and again
// comes to an answer, with no circles.
test "the reports go by the count of lines and words, and no other variable's words count" (
  seed: u64,
) {
  var rng = random.new(seed)
  for _ in 0..10 {
    original = Build {
      names: List.filled_by(variable_count, id => "v{id}"),
      words: List.filled_by(variable_count, id => List.filled_by(word_count, _ => {
        later = layer_size * (id / layer_size + 1) + rng.below(2 * layer_size)
        if later < variable_count { Value.variable(later) } else { Value.number(rng.below(3)) }
      })),
      starts: List.filled_by(12, _ => rng.below(1 + rng.below(variable_count))),
      depth: variable_count,
    }

    var edited = Build { ..original, names: new_names(edit rng) }
    for edit id in edited.starts {
      if rng.below(3) == 0 { id = in_same_layer(edit rng, id) }
    }

    for _ in 0..rng.below(6) {
      edit word = edited.words[rng.below(variable_count)][rng.below(word_count)]
      word = if word is :variable(id) { :variable(in_same_layer(edit rng, id)) } else { :number(9) }
    }

    var partners = Map<Int, Int>()
    for _ in 0..variable_count { partners = partners_by_count(original, edited, partners) }
    expect partners == partners_by_count(original, edited, partners)
    check_reports(original, edited, partners)
  }
}

// Counts the lines, and the words of the variables that the last count paired.
fn partners_by_count(original: Build, edited: Build, partners: Map<Int, Int>) -> Map<Int, Int> {
  var references = List.filled_by(original.starts.size, n => (original.starts[n], edited.starts[n]))
  for from, to in partners {
    for offset, word in original.words[from] {
      if (word, edited.words[to][offset]) is (:variable(was), :variable(now)) {
        references.push((was, now))
      }
    }
  }

  counted = references.filter(((was, now)) => {
    was == now
      or (edited.names[was] != original.names[was] and edited.names[now] != original.names[now])
  })

  Map.of_pairs(counted.filter(it => plain.is_renaming(counted, it.0, it.1)))
}

// Here the words lead anywhere, even in circles. Two lines name each variable, and no two edits
// are alike.
test "lines that are sent to other variables are the only changes, whatever those hold" (
  seed: u64,
) {
  var rng = random.new(seed)
  var original = Build {
    names: List.filled_by(variable_count, id => "v{id}"),
    words: List.filled_by(variable_count, id => List.filled_by(word_count, _ => {
      if rng.below(4) == 0 { Value.number(id) } else { Value.variable(rng.below(variable_count)) }
    })),
    starts: List.filled_by(2 * variable_count, n => n / 2),
    depth: 5,
  }

  var edited = Build { ..original, names: new_names(edit rng) }
  edits =
    List.filled_by(1 + rng.below(20), _ => (rng.below(variable_count), rng.below(variable_count)))
  for (from, to) in Set.of(edits) {
    original.starts.push(from)
    edited.starts.push(to)
  }

  check_reports(original, edited, Map.of(original.starts, id => (id, id)))
}
