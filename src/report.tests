import ./assembler { assemble }

test "an address is named by the nearest label before it" {
  image = assemble("ret\nf: push 1\npush 2\n.end: ret")
  expect [0, 1, 2, 3].map(address => location(image, u32(address))) == ["@0", "f", "f+1", "f.end"]
}

test "words that are next to each other share a line, within one constant" {
  image = assemble("f: push 1\nret\nconst a: word 1, 2, 3, 4\nconst b: word 5, 6")
  expect touched_text(image, BitSet.of([0, 1, 3, 4, 5]))
    == "ran f (2 instructions)\nread a[0]\nread a[2 to 3]\nread b[0]\n"
}
