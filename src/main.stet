// The command line. This is the only module that reads or writes anything.
import cli
import io
import system
import ./notation
import ./tables { Table }
import ./tracing { ChunkSize, Style, Tracer }

// Compares, shrinks and traces byte-scanning state tables.
data Options { command: Command }

type Command =
  | trace(source: cli.File, Trace)  // feed a sample through a table

data Trace {
  sample: cli.FileOrDash?,
  chunk: ChunkSize?,  // cut the sample into chunks of N bytes, and mark each one
  actions: Bool,      // print only the actions
}

Options is cli.Cli { command as "COMMAND" }
Trace is cli.Cli { sample as "SAMPLE" }

// Something that stops a command, with the message for the user.
type Trouble { message: Text }

const exit_trouble: u8 = 2

fn main() -> u8 {
  options = cli.read<Options>("scantab") catch e { return cli.report(e) }
  run(options.command) catch e {
    message = match e {
      Trouble(trouble) => trouble.message
      io.Error(error) => "{error}"
    }

    io.report(exit_trouble, "scantab: {system.unquoted_line(message)}")
  }
}

// Returns the exit code.
fn run(command: Command) -> u8 {
  match command {
    :trace(source, options) => run_trace(source, options)
  }
}

fn run_trace(file: cli.File, options: Trace) -> u8 {
  source = load(file)
  style = Style { actions_only: options.actions, chunk_size: options.chunk }
  var sample = io.reader_or_stdin(options.sample?.path())
  var tracer = Tracer.new(source, style), out = ""
  io.with_stdout(add => {
    while sample.next() is some(part) {
      tracer.feed(part, edit out)
      add(out)
      out.clear()
    }

    tracer.finish(edit out)
    add(out)
  })

  0
}

// The file may be a pipe, as in `<(git show main:json.table)`.
fn load(file: cli.File) -> Table {
  contents = io.reader(file.path()).read_all()
  notation.parse(contents) catch mistake {
    fail Trouble { message: "{file.text()}:{mistake.line}: {mistake.message}" }
  }
}
