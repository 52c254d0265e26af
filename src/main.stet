// The command line. This is the only module that reads or writes anything.
import cli
import io
import system
import unix
import ./accepting { AcceptFile }
import ./following
import ./notation
import ./outputs
import ./packed
import ./reports { Source }
import ./reviews { Review }
import ./shrinking
import ./tables { Table }
import ./tokens { Mistake }
import ./tracing { ChunkSize, Style, Tracer }
import ./verdicts

// Compares, shrinks and traces byte-scanning state tables.
data Options { command: Command }

type Command =
  // prove two tables alike, or show how they differ
  | compare(before: cli.File, after: cli.File, Compare)
  | shrink(source: cli.File)        // print the smallest table that behaves the same
  | pack(source: cli.File, Pack)    // save that smallest table in a compact binary form
  | trace(source: cli.File, Trace)  // feed a sample through a table

data Compare {
  all: Bool,          // list every difference
  accept: cli.File?,  // list every difference except the meant ones in this file
  out: cli.File?,     // save the input that shows a difference
}

data Pack {
  out: cli.File,  // where to save it
}

data Trace {
  sample: cli.FileOrDash?,
  chunk: ChunkSize?,  // cut the sample into chunks of N bytes, and mark each one
  actions: Bool,      // print only the actions
}

Options is cli.Cli { command as "COMMAND" }
Compare is cli.Cli { out as "-o --out" }
Pack is cli.Cli { out as "-o --out" }
Trace is cli.Cli { sample as "SAMPLE" }

// Something that stops a command, with the message for the user.
type Trouble { message: Text }

type Stream = output | error

// These are the codes that diff uses.
const exit_different: u8 = 1
const exit_trouble: u8 = 2

// Nothing is saved until its name has been found not to lead to any file that was read.
claim before io.save_or_print(out, _) {
  out is some(path)
    and every io.reader(input) returned _ { io.is_same_file(path, input) returned false }
}

claim never uses files except [files.read, io.save_or_print]

// No message is mixed into what's saved. Each comes after the save, on a stream that was found
// beforehand not to lead there.
claim before print(stream, _) {
  every save(out, _) returned _ { leads_to(out, stream) returned false }
}

claim before save(_, _) { print never called }
claim before leads_to(_, _) { save never called }
claim never uses io.save_or_print except [save]

// All that's printed goes through a call that fails if it's lost, except for reports of trouble.
claim never uses Stdout except [io.with_stdout, save, cli.read, cli.report]
claim never uses Log except [print, cli.report, io.report]
claim before cli.read(prints_help: prints_help) { not prints_help }
claim before cli.report(e) { e.reason != :help }

// No input is opened until it's been found not to be a pipe that an earlier one has used up.
claim before io.reader(path) { is_unread(path) }
claim before io.reader_or_stdin(path) { is_unread(path else stdin_path()) }

// There's no other way to open one.
claim never uses Stdin except [io.reader_or_stdin, io.Reader.next, io.Reader.read_all]

claim never uses files.read except [
  io.reader,
  io.reader_or_stdin,
  io.Reader.next,
  io.Reader.read_all,
  io.stat,
  io.is_same_file,
  io.save_or_print,
]

spec fn is_unread(path: Path) -> Bool {
  io.reader_or_stdin never returned _ and every io.reader(earlier) returned _ {
    io.is_same_file(earlier, path) returned false
      or any io.stat(asked) returned stat { asked == earlier and stat?.kind != :pipe }
  }
}

fn stdin_path() -> Path { "/dev/stdin" }

fn main() -> u8 {
  // Lost output is never taken for an answer.
  claim result == exit_trouble
    or (print never failed and io.with_stdout never failed and save never failed)

  run() catch e {
    message = match e {
      Trouble(trouble) => trouble.message
      io.Error(error) => "{error}"
    }

    io.report(exit_trouble, "scantab: {system.unquoted_line(message)}")
  }
}

fn read_command() -> Command {
  options = cli.read<Options>("scantab", reject_repeats: true, prints_help: false)
  refuse_repeated_all()
  options.command
}

// `reject_repeats` covers only the options that take a value, so this counts --all in the raw
// arguments. A List<Bool> field would count it too, but the help would then call it repeatable.
fn refuse_repeated_all() {
  args = Env.args()
  options_end = args.find_where(arg => arg == "--") else args.size
  if args[..options_end].count(arg => arg == "--all") > 1 {
    fail cli.invalid("scantab", "--all was given twice")
  }
}

// Returns the exit code. Every command stops at the first of these that it finds:
// 1. a bad command line;
// 2. two inputs that are the same pipe, before any is read;
// 3. a table that can't be read, and then an accept file that can't;
// 4. an --out that `guard_out` refuses.
fn run() -> u8 {
  command = read_command() catch e {
    if e.reason != :help { return cli.report(e) }
    print(:output, e.help.map(line => "{line}\n").join(""))
    return 0
  }

  match command {
    :compare(before, after, options) => if options.all or options.accept is not none {
      run_review(before, after, options)
    } else {
      run_compare(before, after, options)
    }
    :shrink(source) => run_shrink(source)
    :pack(source, options) => run_pack(source, options)
    :trace(source, options) => run_trace(source, options)
  }
}

fn run_compare(left_file: cli.File, right_file: cli.File, options: Compare) -> u8 {
  // The exit code, the words and the saved input are all about the two files that were named.
  claim if succeeds {
    any load(first) returned left {
      first == left_file and any load(second) returned right {
        second == right_file
          and if result == 0 {
            verdicts.behave_alike(left.table, right.table)
              and print(_, reports.equivalent) returned _
          } else {
            result == 1 and any reports.difference(input, a, b) returned report {
              (a.name == left_file.text() and a == left)
                and (b.name == right_file.text() and b == right)
                and verdicts.is_shortest_difference(left.table, right.table, input)
                and print(_, report) returned _
                and if options.out is some(out) { save(out, input) returned _ }
            }
          }
      }
    }
  }

  claim print.calls.size <= 1 and save.calls.size <= 1
  claim before print(stream, _) { stream == :output or leads_to(_, :output) returned true }

  refuse_same_pipe(left_file.path(), right_file.path())
  left = load(left_file)
  right = load(right_file)
  stream = guard_out(options.out, [left_file, right_file], accept_file: none, usual: :output)
  match verdicts.compare(left.table, right.table) {
    :equivalent => {
      print(stream, reports.equivalent)
      0
    }
    :different(found) => {
      input = verdicts.prefer_text(left.table, right.table, found)
      if options.out is some(out) { save(out, input) }
      print(stream, reports.difference(input, left, right))
      exit_different
    }
  }
}

fn run_review(left_file: cli.File, right_file: cli.File, options: Compare) -> u8 {
  // The exit code, the words and the saved input are all about the files that were named.
  claim if succeeds {
    any print_review(_, review, left, right) returned _ {
      (any load(named) returned source { named == left_file and source == left })
        and (any load(named) returned source { named == right_file and source == right })
        and any reviews.review(a, b, accepted) returned found {
          (a == left.table and b == right.table and found == review)
            and if result == 0 {
              review.differences.is_empty() and following.differ_only_as_meant(a, b, accepted)
            } else {
              result == 1
                and review.differences.first() is some(first)
                and if options.out is some(out) { save(out, review.input_for(first)) returned _ }
            }
        }
    }
  }

  claim before reviews.review(left, right, accepted) {
    match options.accept {
      some(file) => any load_accept_file(named, a, b) returned loaded {
        named == file and a == left and b == right and loaded == accepted
      }
      none => accepted == AcceptFile.empty()
    }
  }

  claim print_review.calls.size <= 1 and save.calls.size <= 1
  claim if succeeds and result == 0 { save never called }
  claim before print(stream, _) { stream == :output or leads_to(_, :output) returned true }

  refuse_same_pipe(left_file.path(), right_file.path())
  if options.accept is some(file) {
    refuse_same_pipe(left_file.path(), file.path())
    refuse_same_pipe(right_file.path(), file.path())
  }

  left = load(left_file, keeps_lines: true)
  right = load(right_file, keeps_lines: true)
  accepted = match options.accept {
    some(file) => load_accept_file(file, left.table, right.table)
    none => AcceptFile.empty()
  }

  stream = guard_out(options.out, [left_file, right_file], options.accept, usual: :output)
  review = reviews.review(left.table, right.table, accepted)
  if options.out is some(out) and review.differences.first() is some(first) {
    save(out, review.input_for(first))
  }

  print_review(stream, review, left, right)
  if options.accept is some(file) {
    print(stream, reports.unused(file.text(), review.unused_lines))
  }

  if review.differences.is_empty() { 0 } else { exit_different }
}

fn print_review(stream: Stream, review: Review, left: Source, right: Source) {
  // Every difference is printed with its own input, and the closing line comes last.
  claim if succeeds {
    every found in review.differences {
      print(stream, reports.listed(review.input_for(found), found, left, right)) returned _
    }
  }

  claim if succeeds {
    print.calls.size == review.differences.size + 1
      and last print(_, text) returned _
      and text == reports.closing(review)
  }

  for found in review.differences {
    print(stream, reports.listed(review.input_for(found), found, left, right))
  }

  print(stream, reports.closing(review))
}

fn run_shrink(file: cli.File) -> u8 {
  claim before print(_, text) {
    any load(named) returned source {
      named == file and outputs.is_faithful(source.table, notation.parse(text))
    }
  }

  claim if succeeds { print(:output, _) returned _ }

  print(:output, outputs.shrunk_text(load(file).table))
  0
}

fn run_pack(file: cli.File, options: Pack) -> u8 {
  claim before save(_, bytes) {
    any load(named) returned source {
      named == file and outputs.is_faithful(source.table, packed.decode(bytes))
    }
  }

  claim if succeeds { save(options.out, _) returned _ }

  source = load(file)
  stream = guard_out(options.out, [file], accept_file: none, usual: :error)
  shrunk = shrinking.shrink(source.table)
  bytes = outputs.packed_bytes(source.table, shrunk)
  save(options.out, bytes)
  print(stream, reports.packing(shrunk, bytes.size))
  0
}

fn run_trace(file: cli.File, options: Trace) -> u8 {
  refuse_same_pipe(file.path(), options.sample?.path() else stdin_path())
  source = load(file)
  style = Style { actions_only: options.actions, chunk_size: options.chunk }
  var sample = io.reader_or_stdin(options.sample?.path())
  var tracer = Tracer.new(source.table, style), out = ""
  io.with_stdout(add => {
    while sample.next() is some(part) {
      tracer.feed(part, edit out)
      add(out)
      out.clear()
    }

    tracer.finish(edit out)
    add(out)
  })

  0
}

// Reads a table in either form. The file may be a pipe, as in `<(git show main:json.table)`.
// Only a review prints line numbers, and keeping them takes memory for every rule.
fn load(file: cli.File, keeps_lines: Bool = false) -> Source {
  claim if succeeds { result.name == file.text() }

  // The table is read from all of this file's bytes.
  claim before io.reader(path) { path == file.path() }
  claim if succeeds {
    any io.Reader.read_all returned whole {
      result.table
        == if packed.looks_packed(whole) { packed.decode(whole) } else { notation.parse(whole) }
    }
  }

  contents = io.reader(file.path()).read_all()
  if packed.looks_packed(contents) {
    decoded = packed.decode(contents) catch damage {
      fail Trouble { message: "{file.text()}: can't read this packed table: {damage.message}" }
    }

    return Source { name: file.text(), table: decoded, lines: none }
  }

  parsed = notation.parse_with_lines(contents) catch mistake { fail mistake_in(file, mistake) }
  lines = if keeps_lines { take parsed.lines } else { none }
  Source { name: file.text(), table: take parsed.table, lines }
}

fn load_accept_file(file: cli.File, left: Table, right: Table) -> AcceptFile {
  claim before io.reader(path) { path == file.path() }
  claim if succeeds {
    any io.Reader.read_all returned whole { result == accepting.parse(whole, left, right) }
  }

  contents = io.reader(file.path()).read_all()
  accepting.parse(contents, left, right) catch mistake { fail mistake_in(file, mistake) }
}

fn mistake_in(file: cli.File, mistake: Mistake) -> Trouble {
  Trouble { message: "{file.text()}:{mistake.line}: {mistake.message}" }
}

// Fails if the text can't be written, so that a lost verdict is never taken for one.
fn print(stream: Stream, text: Str) {
  claim if succeeds {
    match stream {
      :output => io.printed() == text.bytes
      :error => Stderr.write(text.bytes) returned :done
    }
  }

  match stream {
    :output => io.with_stdout(add => add(text))
    :error => if Stderr.write(text) is :failed(reason) { fail io.error("/dev/stderr", reason) }
  }
}

// Makes every refusal of --out, before anything is worked out or saved. Returns the stream for the
// command's messages, which is the usual one unless --out leads there.
fn guard_out(out: cli.File?, tables: [cli.File], accept_file: cli.File?, usual: Stream) -> Stream {
  file = out else return usual
  for input in tables { refuse_to_overwrite(file, input, "a table") }
  if accept_file is some(input) { refuse_to_overwrite(file, input, "the accept file") }

  if not leads_to(file, usual) { return usual }
  other: Stream = if usual == :output { :error } else { :output }
  if not leads_to(file, other) { return other }
  fail Trouble {
    message: "{file.text()}: --out can't be where both standard output and standard error go",
  }
}

fn refuse_to_overwrite(out: cli.File, input: cli.File, what: Str) {
  if io.is_same_file(out.path(), input.path()) {
    fail Trouble { message: "{out.text()}: --out would overwrite {what} that's being read" }
  }
}

// Whether words on this stream would be mixed into the saved bytes, or be lost when they're saved.
// Ask before saving, which replaces the file. A terminal or /dev/null keeps nothing to spoil.
fn leads_to(out: cli.File, stream: Stream) -> Bool {
  if io.stat(out.path())?.kind == :char_device { return false }
  match stream {
    :output => io.is_same_file(out.path(), "/dev/stdout")
    :error => io.is_same_file(out.path(), "/dev/stderr")
  }
}

fn save(file: cli.File, bytes: [u8]) { io.save_or_print(file.path(), add => add(bytes)) }

// Looks at the names without opening them, so that it never waits for a pipe's writer.
fn refuse_same_pipe(first: Path, second: Path) {
  if io.stat(first)?.kind == :pipe and io.is_same_file(first, second) {
    fail Trouble { message: "two inputs can't come from the same pipe" }
  }
}
