// The command line. This is the only module that reads or writes files.
import cli
import io
import system
import ./assembler
import ./image_file

// Remembers what each firmware test touched, and picks the tests that a change could affect.
type Command =
  | build(source: cli.File, image: cli.File)  // assemble a source file into an image

Command is cli.Cli

// Why a command couldn't do its job, in words for the user.
data Refusal { message: Text }

fn build(source: Path, image: Path) -> u8 {
  if io.is_same_file(source, image) {
    fail Refusal { message: "the image would replace its source" }
  }

  built = assembler.assemble(io.read_text(source)) catch assembler.SourceError(error) {
    fail Refusal { message: "{source}:{error.line}: {error.message}" }
  }

  io.save(image, image_file.encode(built))
  0
}

fn run(command: Command) -> u8 {
  match command {
    :build(source, image) => build(source.path(), image.path())
  }
}

fn main() -> u8 {
  command = cli.read<Command>("rerun") catch e { return cli.report(e) }
  run(command) catch failure {
    message = match failure {
      Refusal(refusal) => refusal.message
      io.Error(error) => error.unquoted()
    }

    io.report(2, "rerun: {system.unquoted_line(message)}")
  }
}
