// Runs `shrink`.
import server/scenarios { run_command, write_file }
import ../main { prints, with_tool }

test "shrink prints a table that compare accepts" with scenarios {
  with_tool(() => {
    shrunk = run_command("shrink tuned")
    expect shrunk.exit_code == 0 and shrunk.stdout.count("\nstate ") == 10
    expect shrunk.stdout.contains("# No input reaches hex.")
    expect shrunk.stdout.contains("state one_digit  # Also stands for two_digits integer.")
    write_file("shrunk", shrunk.stdout)
    expect run_command("compare numbers shrunk").exit_code == 0
  })
}

test "shrink says what it dropped and merged, and joins the bytes that then act alike"
    with scenarios {
  with_tool(() => {
    expect run_command("shrink digits") == prints(0, [
      "# No input reaches spare.",
      "start top",
      "",
      "state top",
      "  '0'..'9' -> low begin",
      "  else -> top",
      "",
      "state low  # Also stands for high.",
      "  '0'..'9' -> low",
      "  else -> top emit",
      "  end emit",
    ])
  })
}
