# For the scripts that try many cases, and report all of those that go wrong. It has no #! line, so
# it isn't run as a test.

failures=0

# wrong MESSAGE: reports a failure, and goes on.
wrong() {
  echo "$1"
  failures=$((failures + 1))
}

# Call this last. It ends the script, with 1 if anything was wrong.
finish() { exit $((failures > 0)); }
