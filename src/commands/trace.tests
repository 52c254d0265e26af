// Runs `trace`.
import server/scenarios { run_command, write_file }
import ../main { prints, with_tool }

test "trace feeds a file through in chunks" with scenarios {
  with_tool(() => {
    expect run_command("trace numbers sample --chunk 3") == prints(0, [
      "# chunk 1 starts in between",
      "0 '-' between -> minus begin",
      "1 '1' minus -> integer",
      "2 ' ' integer -> between emit_integer",
      "# chunk 2 starts in between",
      "3 '2' between -> integer begin",
      "4 '.' integer -> point",
      "5 end point error",
    ])
  })
}

test "trace reads standard input if there's no sample" with scenarios {
  with_tool(() => {
    expect run_command(each("trace numbers --actions", "trace numbers - --actions"), input: "1e5")
      == prints(0, ["0 '1' begin", "3 end emit_float"])
  })
}

test "a sample that takes many reads is traced once, in order" with scenarios {
  with_tool(() => {
    write_file("long", "{" ".repeat(99_998)}1 ".repeat(3))
    expect run_command("trace numbers long --actions --chunk 250000") == prints(0, [
      "# chunk 1",
      "99998 '1' begin",
      "99999 ' ' emit_integer",
      "199998 '1' begin",
      "199999 ' ' emit_integer",
      "# chunk 2",
      "299998 '1' begin",
      "299999 ' ' emit_integer",
    ])
  })
}

test "trace spells out bytes that can't be printed" with scenarios {
  with_tool(() => {
    expect run_command("trace digits --chunk 2", input: "71\n\u{7f}0") == prints(0, [
      "# chunk 1 starts in top",
      "0 '7' top -> high begin",
      "1 '1' high -> low",
      "# chunk 2 starts in low",
      `2 '\n' low -> top emit`,
      "3 0x7f top -> top",
      "# chunk 3 starts in top",
      "4 '0' top -> low begin",
      "5 end low emit",
    ])
  })
}

test "a second --actions is accepted" with scenarios {
  with_tool(() => {
    expect run_command("pack digits -o packed").exit_code == 0
    expect run_command("trace packed --actions --chunk 3 --actions", input: "71\n\u{7f}0")
      == prints(0, [
        "# chunk 1",
        "0 '7' begin",
        `2 '\n' emit`,
        "# chunk 2",
        "4 '0' begin",
        "5 end emit",
      ])
  })
}
