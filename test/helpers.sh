# Ways to check the built program, $PROGRAM, for the scripts here and in slow/. It has no #! line,
# so it isn't run as a test.

# check PATTERN ARGUMENTS..., where the exit code and then the output have to match the pattern.
# It leaves the output in $output.
check() {
  pattern=$1
  shift
  code=0
  output=$("$PROGRAM" "$@") || code=$?
  case "$code $output" in
    $pattern) ;;
    *) echo "wrong answer for $*: exit code $code, $output"; exit 1 ;;
  esac
}

# resolves DIGITS ARGUMENTS..., with the expected estimate on standard input.
resolves() {
  lines=$(printf 'estimate: %s\ndigits:   %s\nstatus:   resolved\nlevel:' "$(tr -d ' \n')" "$1")
  check "0 $lines*" --digits "$@"
}
