# The checks that the shell scripts share. Each runs $PROGRAM once, and leaves its report in the
# file `output` and its messages in `errors`. Its name says how much of them it compares.

# Usage: check_exit_code EXIT_CODE ARGUMENT...
check_exit_code() {
  expected_code=$1
  shift
  code=0
  "$PROGRAM" "$@" > output 2> errors < /dev/null || code=$?
  cat errors
  test "$code" = "$expected_code" || {
    echo "exited with $code, and not $expected_code: $*"
    return 1
  }
}

# Usage: check_whole_report EXIT_CODE ARGUMENT... < REPORT
check_whole_report() {
  check_exit_code "$@"
  diff -u - output
  test ! -s errors
}

# Usage: check_last_line LINE EXIT_CODE ARGUMENT...
check_last_line() {
  last_line=$1
  shift
  check_exit_code "$@"
  tail -n 1 output
  test "$(tail -n 1 output)" = "$last_line"
}

# Usage: check_report_has PHRASE EXIT_CODE ARGUMENT...
check_report_has() {
  phrase=$1
  shift
  check_exit_code "$@"
  cat output
  grep -qF -e "$phrase" output
}

# The runtime prints this line in a development build only, so it isn't compared.
development_hint="src.deployment: it can't use gone, which didn't exist when the program started"

# Usage: check_whole_refusal MESSAGE ARGUMENT...
check_whole_refusal() {
  message=$1
  shift
  check_exit_code 2 "$@"
  test ! -s output
  sed -i "/^$development_hint\$/d" errors
  printf 'linktrace: %s\n' "$message" | diff -u - errors
}

# Usage: check_refusal_has PHRASE ARGUMENT...
check_refusal_has() {
  phrase=$1
  shift
  check_exit_code 2 "$@"
  test ! -s output
  grep -qF -e "$phrase" errors
}
