# The machine
It has 16 registers, 65,536 words of RAM, and flash that holds code and constants. A word is a
32-bit unsigned number or an address, and arithmetic wraps. r0 is always 0. There's a stack for
values, and another for return addresses, each 65,536 deep.

Each test starts at its label, with zeros in the registers and RAM and each variable holding its
first values, and passes when it returns.

## Addresses
A plain number addresses RAM. The address of code or of a constant is marked as one, and a program
can't see its bits, which is why moving things can't change a test's result. It may be copied,
stored, followed, or compared for equality with a number, which it never equals. A number may be
added to or subtracted from a constant's address.

A variable's address follows the rules for a constant's, except that `store` may write any word
through it. Variables lie apart from the RAM that plain numbers address.

Any other use of an address crashes the test, even comparing two of them. So does dividing by zero,
reaching outside RAM, a constant or a variable, writing to flash, or overrunning a stack.

## Instructions
`a` and `b` are registers. `x` is a register or a word, and `target` is a label or a register.

| Instruction | What it does |
|-|-|
| `set a, x` | a = x |
| `add`, `sub`, `mul`, `div`, `rem`, `and`, `or`, `xor`, `shl`, `shr` `a, b, x` | a = b with x. Shifting by 32 or more gives 0 |
| `load a, b, x` | a = the word at b + x, in RAM, a constant or a variable |
| `store a, b, x` | the word at b + x, in RAM or a variable, = a |
| `push x`, `pop a` | use the stack of values |
| `beq`, `bne`, `blt`, `bge` `a, b, target` | go to the target if a is =, ≠, < or ≥ b |
| `jump target`, `call target`, `ret` | go, call and return |
| `expect a, x` | fails the test unless a = x |

The last instruction in a program has to be `ret` or `jump`.

## Assembly language

    define limit 3              ; a name for a number
    const squares:              ; a constant, made of the `word` lines after it
      word 0, 1, 0x4, 9
    const menu: word "hi", 0, square, squares
    var log: word 7             ; a variable, and its first values
      zeros 15

    square:                     ; a label
      set r2, #squares          ; the number of words in a constant
      bge r1, r2, .large
      load r1, r1, squares
      ret
    .large:                     ; a local label, whose full name is square.large
      mul r1, r1, r1
      ret

    test small_square:          ; a label where a test starts
      set r1, limit
      call square
      expect r1, 9
      ret

A word is written as `12`, `-1`, `0xff`, `'a'`, `#name` or a name, which may be declared later.
A string gives a word for each of its bytes, and can have `\n`, `\r`, `\t`, `\\`, `\"` and `\'`.

`var NAME:` is followed by `word` and `zeros` lines, in any mix. `zeros N` gives N zeros, where N is
a written number, 1 or more, and belongs only in a variable. All variables together may have 65,536
words. A variable's name and `#NAME` can be used wherever a constant's can.

A line ends with LF or CR LF. Any other carriage return is a mistake, even in a comment or in quotes.

The format of an image is at the top of src/image_file.stet.
