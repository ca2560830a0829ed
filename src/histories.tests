import codec
import ./helpers { history_of, image_of }
import ./selection

const source = """
  const k: word 1, 2
  test passes: load r1, r0, k
    ret
  test fails: expect r0, 1
    ret
  test crashes: pop r1
    ret
  test spins: jump spins
  """

test "a run that ends is recorded, and one that's cut short isn't" {
  history = history_of(source)
  expect history.records.keys() == ["passes", "fails"]
  expect history.records.values().map(record => record.has_passed) == [true, false]
  expect history.records.values().map(record => history.touched(record).list()) == [[0, 5], [1]]
}

test "a run that's cut short removes the test's earlier record" {
  var history = History(image_of("test t: jump end\nend: ret"))
  expect history.run(history.image.tests(), 1)["t"] == :passed
  expect history.run(history.image.tests(), 0)["t"] == :out_of_steps
  expect history.records.is_empty()
}

test "no test sees what another stored, even when they run at the same time" {
  tests = List.filled_by(200, n => "test t{n}: set r2, {n + 1}\njump check\n").join("")
  var history = History(image_of("""
    var v: word 0
    check: load r1, r0, v
      expect r1, 0
      set r3, 100
    .again: store r2, r0, v
      load r1, r0, v
      expect r1, r2
      sub r3, r3, 1
      bne r3, r0, .again
      ret
    {tests}
    """))

  for _ in 0..2 {
    expect history.run(history.image.tests(), 1000).count((_, outcome) => outcome is :passed) == 200
  }
}

test "decoding undoes encoding" {
  expect decode(history_of(source).encode()) == history_of(source)
}

test "a changed byte or a missing end is noticed" {
  file = history_of(source).encode()
  for at in 0..file.size {
    var damaged = copy file
    damaged[at] ^= 1
    expect decode(damaged) fails _
    expect decode(file[..at]) fails _
  }
}

test "a record that no run could have left is refused, even under a right checksum" {
  has_edges = each(false, true)
  (name, units) = each(
    ("passes", packed.pack(BitSet.new())),
    ("passes", packed.pack(BitSet.of([0, if has_edges { 9 } else { 7 }]))),
    ("passes", concat(["\0"])),
    ("k", packed.pack(BitSet.of([0]))),
    ("nobody", packed.pack(BitSet.of([0]))),
  )
  var history = history_of(source)
  history.records[name] = Record { has_passed: true, packed_units: units, has_edges }
  expect decode(history.encode()) fails :damaged(:history)
}

test "a history whose body or image is wrong is refused, even under a right checksum" {
  body = each(concat(["junk"]), bytes.encode(Saved { image: concat(["junk"]), records: Map() }))
  expect decode(envelope.wrap(:history, body)) fails :damaged(:history)
}

test "a record is carried to where its blocks and words have moved, split or merged" {
  routine = "f: push 1\n{each("", "middle:")} load r1, r0, k\nret"
  moved =
    "const j: word 0\nconst k: word 5\nret\nf: push 1\n{each("", "half:")} load r1, r0, k\nret"
  history = history_of("test t: call f\nret\n{routine}\nconst k: word 5")
  fresh = history_of("{moved}\ntest t: call f\nret")
  expect history.carried_to(fresh.image) == fresh
}

test "what a test loaded and stored is carried to where its variables have moved" {
  code = "test t: load r1, r0, a\nset r2, 1\nstore r1, r2, b\nload r1, r2, b\njump r1\nf: ret"
  history = history_of("{code}\nvar a: word f\nvar b: word 1, 2, 3")
  fresh = history_of("var b: zeros 2\nvar c: zeros 70\nvar a: word f, 0\n{code}")
  expect history.carried_to(fresh.image) == fresh and fresh.records.size == 1
}

test "a record isn't carried past a change, or for a test that's gone" {
  history = history_of(source)
  expect history.carried_to(image_of(source.replace("word 1", "word 3"))).records.keys()
    == ["fails"]
  expect history.carried_to(image_of(source.replace("test fails", "fails"))).records.keys()
    == ["passes"]
}

const two_ways = "test jumps: set r1, 1\ntest falls: bne r1, r0, end\nend: ret"

// What the program saved for `two_ways` before it recorded edges.
fn older_history() -> History {
  hex = "5252483182ab86b6925842525249310300010000010000001001000102000000150000000000000000"
    + "03056a756d707300000000010566616c6c73010000000103656e640200000000d1002df164456a756d70"
    + "7382db24c4dc43000107014566616c6c7382db24c4dc4300010601ee6fddd5"
  decode(codec.from_hex(hex) else panic("it's hex"))
}

test "a record from an older history has every edge that it could have taken, until its test runs" {
  var history = older_history()
  expect history.image == image_of(two_ways)
  if each(false, true) { history = history.carried_to(history.image) }

  _ = history.run(history.image.tests()[..1], 100)
  history = decode(history.encode())
  expect history.touched(history.records["jumps"]).list() == [0, 1, 2, 3]
  expect history.touched(history.records["falls"]).list() == [1, 2, 3, 4]
}

test "a test from an older history is selected by any way into a block that it ran, until it runs" {
  var history = older_history()
  if each(false, true) { history = history.carried_to(image_of("ret\n{two_ways}")) }
  expect selection.select(history, image_of(two_ways)).is_empty()

  edited = image_of(two_ways.replace("end:", "push 1\nend:"))
  expect selection.select(history, edited).map(chosen => chosen.name) == ["jumps", "falls"]
  _ = history.run(history.image.tests(), 100)
  expect selection.select(history, edited).map(chosen => chosen.name) == ["falls"]
}

test "a record is carried only to the copy of a block that its test comes to" {
  history = history_of(two_ways)
  fresh = history_of(two_ways.replace("end:", "ret\nend:"))
  expect history.carried_to(fresh.image) == fresh
}
