// Turns assembly language into an image. One pass lays everything out, and a second fills in the
// names, so a name can be used above the line that declares it.
import ./images { Array, Image, Label }
import ./instructions { Instruction, Word }
import ./syntax { Mistake, Statement, Term }

pub data SourceError { line: Size, message: Text }

// Where a word goes once it's known.
type Slot = operand(address: Size) | in_array(index: Size, offset: Size)

// A use of a name, or of the size of what it names.
type Reference { line: Size, slot: Slot, name: Text, is_size: Bool }

type Assembly {
  code: List<Instruction> = [],
  code_lines: List<Size> = [],  // for each instruction
  arrays: List<Array> = [],
  labels: List<Label> = [],
  meanings: Map<Text, Word> = Map(),
  references: List<Reference> = [],
  scope: Text = "",  // the latest label that isn't local
  is_in_array: Bool = false,
  variable_words: Size = 0,
  waiting_label_line: Size? = none,  // of a label that no instruction has followed yet
}

pub fn assemble(source: Str) -> Image fails SourceError {
  var assembly = Assembly {}
  lines = source.lines()
  for index, text in lines {
    {
      for statement in syntax.parse_line(text) { assembly.add(statement, index + 1) }
    } catch mistake {
      fail SourceError { line: index + 1, message: mistake.message }
    }
  }

  if assembly.waiting_label_line is some(line) {
    fail SourceError { line, message: "no instruction follows this label" }
  }

  assembly.fill_in_names()
  Assembly { code, code_lines, arrays, labels, .. } = take assembly
  Image(code, arrays, labels) catch invalid {
    fail match invalid {
      :flawed(address, flaw) => SourceError { line: code_lines[address], message: flaw.message }
      :runs_off_the_end => SourceError {
        line: code_lines[code_lines.size - 1],
        message: "{invalid}",
      }
      else => SourceError { line: lines.size, message: "{invalid}" }
    }
  }
}

fn Assembly.add(edit self, statement: Statement, line: Size) fails Mistake {
  match statement {
    :label(name) => @add_label(name, line, is_test: false)
    :test_label(name) => @add_label(name, line, is_test: true)
    :define(name, number) => @declare(name, :number(number))
    :constant(name) | :variable(name) => {
      @declare(name, :address(:array(position(@arrays.size))))
      @arrays.push(Array { name, words: [], is_variable: statement is :variable(_) })
      @is_in_array = true
    }
    :words(terms) => {
      if not @is_in_array {
        fail Mistake { message: "word has to follow a const or a var" }
      }

      index = @arrays.size - 1
      if @arrays[index].is_variable { @count_variable_words(terms.size) }
      for term in terms {
        word = @word_for(term, :in_array(index, @arrays[index].words.size), line)
        @arrays[index].words.push(word)
      }
    }
    :zeros(count) => {
      index = @arrays.size - 1
      if not @is_in_array or not @arrays[index].is_variable {
        fail Mistake { message: "zeros has to follow a var" }
      }

      @count_variable_words(count)
      @arrays[index].words.grow_by(count, :number(0))
    }
    :instruction(written) => {
      word = @word_for(written.term, :operand(@code.size), line)
      @code.push(Instruction { op: written.op, a: written.a, b: written.b, c: written.c, word })
      @code_lines.push(line)
      @is_in_array = false
      @waiting_label_line = none
    }
  }
}

fn Assembly.count_variable_words(edit self, count: Size) fails Mistake {
  @variable_words += count
  if @variable_words > images.max_variable_words {
    fail Mistake { message: "{images.Invalid.too_many_variable_words}" }
  }
}

fn Assembly.add_label(edit self, written: Str, line: Size, is_test: Bool = false) fails Mistake {
  if not written.starts_with(".") { @scope = written }
  if @scope.is_empty() {
    fail Mistake { message: "a local label has to follow another label" }
  }

  label = Label { name: @full_name(written), address: position(@code.size), is_test }
  @declare(label.name, :address(:code(label.address)))
  @labels.push(label)
  @is_in_array = false
  @waiting_label_line = line
}

fn Assembly.declare(edit self, name: Str, meaning: Word) fails Mistake {
  if @meanings.has(name) { fail Mistake { message: "{name} is already declared" } }
  @meanings[name] = meaning
}

fn Assembly.full_name(self, name: Str) -> Text {
  if name.starts_with(".") { "{@scope}{name}" } else { name }
}

// Returns the term's word, or for a name, a blank that `fill_in_names` replaces.
fn Assembly.word_for(edit self, term: Term, slot: Slot, line: Size) -> Word {
  match term {
    :number(number) => :number(number)
    :name(name) | :size_of(name) => {
      @references.push(Reference {
        line,
        slot,
        name: @full_name(name),
        is_size: term is :size_of(_),
      })

      :number(0)
    }
  }
}

fn Assembly.fill_in_names(edit self) fails SourceError {
  for reference in @references.take() {
    word = @look_up(reference) catch mistake {
      fail SourceError { line: reference.line, message: mistake.message }
    }

    match reference.slot {
      :operand(address) => @code[address].word = word
      :in_array(index, offset) => @arrays[index].words[offset] = word
    }
  }
}

fn Assembly.look_up(self, reference: Reference) -> Word fails Mistake {
  name = reference.name
  meaning = @meanings.get(name) else fail Mistake { message: "{name} isn't declared" }
  if not reference.is_size { return meaning }

  :address(:array(index)) = meaning
    else fail Mistake { message: "{name} isn't a constant or a variable" }
  :number(position(@arrays[index].words.size))
}

fn position(count: Size) -> u32 fails Mistake {
  u32.of(count) else fail Mistake { message: "{images.Invalid.too_large}" }
}
