import ./assembler { assemble }

test "an address is named by the nearest label before it" {
  image = assemble("ret\nf: push 1\npush 2\n.end: ret")
  expect [0, 1, 2, 3].map(address => location(image, u32(address))) == ["@0", "f", "f+1", "f.end"]
}

test "words that are next to each other share a line, within one constant" {
  image = assemble("f: push 1\nret\nconst a: word 1, 2, 3, 4\nconst b: word 5, 6")
  expect touched_text(image, BitSet.of([0, 1, 3, 4, 5]))
    == "ran f (2 instructions)\nread a[0]\nread a[2 to 3]\nread b[0]\n"
}

test "an instruction is written as it was in the source" {
  line =
    each("ret", "pop r1", "push 255", "set r2, k", "xor r1, r0, 0x107", "call r3", "blt r1, r2, f")
  image = assemble("f: {line}\nret\nconst k:")
  expect instruction_text(image, image.code[0]) == line
}

test "each kind of change" {
  old_image = assemble("f: push 1\nret\nconst k: word f, 2")
  new_image = assemble("ret\ng: push 2\nret\nconst j:\nconst k: word 7")
  (change, text) = each(
    (Change.instruction(0, 1), "f was `push 1` and is now `push 2`"),
    (Change.word(0, 1, 0), "k[0] was f and is now 7"),
    (Change.word(0, 1, 1), "k[1] was 2 and is now past the end"),
    (Change.split(:constant(0)), "k now has too many versions to compare"),
  )
  expect change_text(old_image, new_image, change) == text
}
