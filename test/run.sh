#!/bin/sh
# Tests the output and exit codes of the built program, $PROGRAM. It runs in an empty folder.
set -eu

# Runs a command, saves what it prints in the files out and err, and checks its exit code.
expect_exit() {
  expected_code=$1
  shift
  code=0
  "$@" > out 2> err || code=$?
  if [ "$code" != "$expected_code" ]; then
    echo "$*: expected exit code $expected_code, but got $code: $(cat err)"
    exit 1
  fi
}

expect_text() {
  grep -qF -- "$2" "$1" || { echo "expected '$2' in $1, but got: $(cat "$1")"; exit 1; }
}

expect_exit 0 "$PROGRAM" '1/sqrt(1-x^2)' -1 1
expect_text out 'estimate: 3.1415926535897932384626433832795028841971693993751'

expect_exit 1 "$PROGRAM" 1/x 0 1
expect_text out 'status:   unresolved'

expect_exit 1 "$PROGRAM" --bare 1/x 0 1
expect_text err 'integrate: unresolved'

expect_exit 2 "$PROGRAM" 2x 0 1
expect_text err 'expected an operator'

expect_exit 3 "$PROGRAM" 'log(x)' -1 2
expect_text err 'no real value'

# README.md's table, whose values are gamma(1 + 1/n).
for n in 1 2 3; do
  ref=$("$PROGRAM" --bare -d 20 "exp(-x^$n)" 0 inf) || exit
  echo "$n $ref"
done > table.txt
diff - table.txt <<END
1 1.0000000000000000000
2 0.88622692545275801365
3 0.89297951156924921122
END

# A formula about as long as one argument may be, and one that's nested about as deeply as it may be.
repeat() { awk -v text="$1" -v count="$2" 'BEGIN { while (count--) printf "%s", text }'; }
expect_exit 0 "$PROGRAM" -d 6 "x$(repeat +x 49999)" 0 1
expect_text out 'estimate: 25000.0'
expect_exit 0 "$PROGRAM" --bare -d 6 "x$(repeat +x 49999)" 0 1
echo 25000.0 | diff - out
expect_exit 0 "$PROGRAM" -d 6 "$(repeat 'abs(' 1990)x$(repeat ')' 1990)" 0 1
expect_text out 'estimate: 0.500000'

expect_exit 0 "$PROGRAM" --help
expect_text out usage
expect_text out --bare

if [ -w /dev/full ]; then
  expect_exit 4 sh -c '"$PROGRAM" x 0 1 > /dev/full'

  # Lost output is the only message, even for a bare number that's unresolved.
  mv err usual_err
  for formula in x 1/x; do
    expect_exit 4 sh -c '"$PROGRAM" --bare "$0" 0 1 > /dev/full' "$formula"
    cmp err usual_err
  done
fi

# An overflow at each place from 0.10 to 0.90, which is within 0.0011 of it.
for place in $(seq 10 90); do
  expect_exit 3 "$PROGRAM" "exp(1/(x-0.$place)^4)" 0 1
  # The middle sample is at exactly 0.5, where the formula divides by zero.
  if [ "$place" = 50 ]; then problem='has no real value'; else problem=overflows; fi
  expect_text err "the formula $problem near x = "
  [ ! -s out ] || { echo "an estimate was printed for 0.$place"; exit 1; }
  awk -v place="0.$place" '($NF - place)^2 > 0.0011^2 { print "not near", place, $0; exit 1 }' err
done
