// Gives `open` and `close` for quotes, and `unclosed` if the input ends between them.
fn quotes() -> Table {
  var class_of = [u8(0); 256]
  class_of['"'] = 1
  Table {
    state_names: ["outside", "inside"],
    action_names: ["", "open", "close", "unclosed"],
    start: 0,
    class_of,
    class_count: 2,
    steps: [
      Step { next: 0, action: no_action },
      Step { next: 1, action: 1 },
      Step { next: 1, action: no_action },
      Step { next: 0, action: 2 },
    ],
    end_actions: [no_action, 3],
  }
}

fn blank_steps(count: Size) -> List<Step> { List.filled(count, Step { next: 0, action: 0 }) }

test "a scan writes down each byte's step" {
  var steps = blank_steps(5)
  expect quotes().scan(0, `a"b""`, edit steps) == 1
  expect steps.map(step => step.action) == [0, 1, 0, 2, 1]
  expect steps.map(step => step.next) == [0, 1, 1, 0, 1]
}

test "a scan can stop anywhere and go on" (cut: u8) {
  input = `"a" b "c`.bytes
  at = Int(cut) % (input.size + 1)
  var whole = blank_steps(input.size), parts = blank_steps(input.size)
  last = quotes().scan(0, input, edit whole)
  middle = quotes().scan(0, input[..at], edit parts[..at])
  expect quotes().scan(middle, input[at..], edit parts[at..]) == last
  expect parts == whole
}

expect quotes().run(`a"`) == ["", "open", "unclosed"]
