# How the scripts here run and check the built program, $PROGRAM. Each starts in an empty folder,
# and ends at the first check that fails.
set -eu
examples=$(dirname "$0")/../examples

# A script may change these. The limit is in seconds of processor time, for each run.
stdout=out
stderr=err
cpu_limit=

fail() {
  echo "$command: $1"
  exit 1
}

# Runs the program with the arguments after the first, which is the exit code that it has to give.
run() {
  expected_code=$1
  shift
  command="$*"
  code=0
  : > out
  : > err
  (
    [ -z "$cpu_limit" ] || ulimit -t "$cpu_limit"
    exec "$PROGRAM" "$@"
  ) > "$stdout" 2> "$stderr" || code=$?
  [ "$code" = "$expected_code" ] \
    || fail "expected exit code $expected_code, but got $code: $(head -20 out err)"
}

# Checks that the last run wrote a text to a stream, which is out or err.
expect() {
  grep -qF -- "$2" "$1" || fail "expected '$2' in $1, but got: $(head -20 "$1")"
}

# Checks that the last run flagged exactly these routines.
expect_steep() {
  steep=$(awk '$NF == "STEEP" && $2 ~ /^[0-9]/ { print $1 }' out | sort | paste -sd ' ' -)
  [ "$steep" = "$1" ] || fail "expected '$1' to be steep, but got '$steep'"
}
