// The command line. This is the only module that reads or writes anything.
import cli
import io
import system
import ./notation
import ./outputs
import ./packed
import ./reports
import ./shrinking
import ./tables { Table }
import ./tracing { ChunkSize, Style, Tracer }
import ./verdicts

// Compares, shrinks and traces byte-scanning state tables.
data Options { command: Command }

type Command =
  // prove two tables alike, or show how they differ
  | compare(before: cli.File, after: cli.File, Compare)
  | shrink(source: cli.File)        // print the smallest table that behaves the same
  | pack(source: cli.File, Pack)    // save that smallest table in a compact binary form
  | trace(source: cli.File, Trace)  // feed a sample through a table

data Compare {
  out: cli.File?,  // save the input that shows a difference
}

data Pack {
  out: cli.File,  // where to save it
}

data Trace {
  sample: cli.FileOrDash?,
  chunk: ChunkSize?,  // cut the sample into chunks of N bytes, and mark each one
  actions: Bool,      // print only the actions
}

Options is cli.Cli { command as "COMMAND" }
Compare is cli.Cli { out as "-o --out" }
Pack is cli.Cli { out as "-o --out" }
Trace is cli.Cli { sample as "SAMPLE" }

// Something that stops a command, with the message for the user.
type Trouble { message: Text }

// These are the codes that diff uses.
const exit_different: u8 = 1
const exit_trouble: u8 = 2

fn main() -> u8 {
  options = cli.read<Options>("scantab") catch e { return cli.report(e) }
  run(options.command) catch e {
    message = match e {
      Trouble(trouble) => trouble.message
      io.Error(error) => "{error}"
    }

    io.report(exit_trouble, "scantab: {system.unquoted_line(message)}")
  }
}

// Returns the exit code.
fn run(command: Command) -> u8 {
  match command {
    :compare(before, after, options) => run_compare(before, after, options)
    :shrink(source) => run_shrink(source)
    :pack(source, options) => run_pack(source, options)
    :trace(source, options) => run_trace(source, options)
  }
}

fn run_compare(left_file: cli.File, right_file: cli.File, options: Compare) -> u8 {
  left = load(left_file)
  right = load(right_file)
  if options.out is some(out) { refuse_to_overwrite(out, [left_file, right_file]) }
  match verdicts.compare(left, right) {
    :equivalent => {
      print(reports.equivalent)
      0
    }
    :different(input) => {
      if options.out is some(out) { io.save_or_print(out.path(), add => add(input)) }
      print(reports.difference(input, left_file.text(), left, right_file.text(), right))
      exit_different
    }
  }
}

fn run_shrink(file: cli.File) -> u8 {
  print(outputs.shrunk_text(load(file)))
  0
}

fn run_pack(file: cli.File, options: Pack) -> u8 {
  source = load(file)
  refuse_to_overwrite(options.out, [file])
  shrunk = shrinking.shrink(source)
  bytes = outputs.packed_bytes(source, shrunk)
  io.save_or_print(options.out.path(), add => add(bytes))

  // This goes to standard error, since the table itself may be going to standard output.
  io.print_error(reports.packing(shrunk, bytes.size))
  0
}

fn run_trace(file: cli.File, options: Trace) -> u8 {
  source = load(file)
  style = Style { actions_only: options.actions, chunk_size: options.chunk }
  var sample = io.reader_or_stdin(options.sample?.path())
  var tracer = Tracer.new(source, style), out = ""
  io.with_stdout(add => {
    while sample.next() is some(part) {
      tracer.feed(part, edit out)
      add(out)
      out.clear()
    }

    tracer.finish(edit out)
    add(out)
  })

  0
}

// Reads a table in either form. The file may be a pipe, as in `<(git show main:json.table)`.
fn load(file: cli.File) -> Table {
  contents = io.reader(file.path()).read_all()
  if packed.looks_packed(contents) {
    return packed.decode(contents) catch damage {
      fail Trouble { message: "{file.text()}: can't read this packed table: {damage.message}" }
    }
  }

  notation.parse(contents) catch mistake {
    fail Trouble { message: "{file.text()}:{mistake.line}: {mistake.message}" }
  }
}

// Fails if the text can't be written, so that a lost verdict is never taken for one.
fn print(text: Str) { io.with_stdout(add => add(text)) }

fn refuse_to_overwrite(out: cli.File, inputs: [cli.File]) {
  if inputs.any(input => io.is_same_file(out.path(), input.path())) {
    fail Trouble { message: "{out.text()}: --out would overwrite a table that's being read" }
  }
}
