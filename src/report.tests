import random { Rng }
import ./assembler { assemble }

test "an address is named by the nearest label before it" {
  image = assemble("ret\nf: push 1\npush 2\n.end: ret")
  expect [0, 1, 2, 3].map(address => location(image, u32(address))) == ["@0", "f", "f+1", "f.end"]
}

test "words that are next to each other share a line, within one constant" {
  image = assemble("f: push 1\nret\nconst a: word 1, 2, 3, 4\nconst b: word 5, 6")
  expect touched_text(image, BitSet.of([0, 1, 3, 4, 5]))
    == "ran f (2 instructions)\nread a[0]\nread a[2 to 3]\nread b[0]\n"
}

test "each variable's first values and then its stores are listed, after the constants" {
  image = assemble("""
    f: set r1, 1
      store r0, r0, b
      load r2, r0, b
      load r2, r1, b
      store r0, r1, b
      store r0, r1, a
      load r2, r0, k
      ret
    var b: zeros 2
    const k: word 1
    var unused: zeros 1
    var a: zeros 2
    """)
  expect touched_text(image, machine.Flash(image).run(0, 100).touched)
    == "ran f (8 instructions)\nread k[0]\nread b[1]\nwrote b[0 to 1]\nwrote a[1]\n"
}

test "an instruction is written as it was in the source" {
  line =
    each("ret", "pop r1", "push 255", "set r2, k", "xor r1, r0, 0x107", "call r3", "blt r1, r2, f")
  image = assemble("f: {line}\nret\nconst k:")
  expect instruction_text(image, image.code[0]) == line
}

test "each kind of change" {
  old_image = assemble("f: push 1\nret\nconst k: word f, 2")
  new_image = assemble("ret\ng: push 2\nret\nconst j:\nconst k: word 7")
  (change, text) = each(
    (Change.instruction(0, 1), "f was `push 1` and is now `push 2`"),
    (Change.word(0, 1, 0), "k[0] was f and is now 7"),
    (Change.word(0, 1, 1), "k[1] was 2 and is now past the end"),
    (Change.split(:array(0)), "k now has too many versions to compare"),
  )
  var wording = Wording { old_image, new_image }
  expect wording.change_text(change) == text
}

// The last operand of an instruction or a word: how it reads, and what it is.
type Operand { text: Text, kind: Text }

// An image from another assembler can have a name that reads like a number or a register.
fn Operand.new(edit rng: Rng, may_be_register: Bool) -> Operand {
  kind = ["label", "constant", "variable", "number", "register"][
    rng.below(if may_be_register { 5 } else { 4 })
  ]
  texts: List<Text> = match kind {
    "number" => ["7", "0x100"]
    "register" => ["r1", "r2"]
    else => ["f", "g", "7", "r1"]
  }

  Operand { text: texts[rng.below(texts.size)], kind }
}

// Returns an image whose test `t` has the operand after `start`, which may be that of constant `k`.
fn Operand.image(self, edit rng: Rng, start: Str) -> Image {
  (written, declaration): (Str, Str) = match @kind {
    "label" => ("x", ["x: ret", "alias: x: ret"][rng.below(2)])
    "constant" => ("x", "const x: word 1")
    "variable" => ("x", "var x: word 1")
    else => (@text, "")
  }

  var pieces: List<Text> = [declaration, "const pad:\npad_code: ret"]
  pieces.push(
    if start == "word" {
      "test t: push k\nret\nconst k: word {written}"
    } else {
      "test t: {start} {written}\nret"
    }
  )

  rng.shuffle(edit pieces)
  image = assemble(pieces.join("\n"))
  Image(
    image.code,
    image.arrays.map(array => Array { ..array, name: @renamed(array.name) }),
    image.labels.map(label => Label { ..label, name: @renamed(label.name) }),
  )
}

fn Operand.renamed(self, name: Str) -> Text {
  if name == "x" { @text } else { name }
}

test "whatever an operand becomes, the words for the change show a difference" (seed: u64) {
  var rng = random.new(seed)
  for _ in 0..20 {
    is_word = rng.below(3) == 0
    starts =
      List.filled_by(2, _ => if is_word { "word" } else { ["push", "set r3,"][rng.below(2)] })
    (was, now) = (Operand(edit rng, not is_word), Operand(edit rng, not is_word))
    (old_image, new_image) = (was.image(edit rng, starts[0]), now.image(edit rng, starts[1]))
    text = diff_text(old_image, new_image)

    is_renamed = was.kind == now.kind and was.kind is "label" | "constant" | "variable"
    if starts[0] == starts[1] and (was == now or is_renamed) {
      expect text.is_empty()
      continue
    }

    var due: Text = if is_word {
      "k[0] was {was.text} and is now {now.text}"
    } else {
      "t was `{starts[0]} {was.text}` and is now `{starts[1]} {now.text}`"
    }

    if starts[0] == starts[1] and was.text == now.text {
      due.add(" ({was.text} was a {was.kind} and is now a {now.kind})")
    }

    expect text == "{due}\n"
  }
}
