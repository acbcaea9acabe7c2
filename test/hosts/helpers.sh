# What the checks share. They run from the project's top.

work=dist/check
output=$work/output
codes="--codes examples/codes.txt"

# Starts the check that's named in $1. It gets an empty $work, so it can't depend on another's files.
check() {
  current_check=$1
  rm -rf $work
  mkdir -p $work
}

# Whichever command fails, this says which check it was in. Its files are left in $work.
trap '[ $? = 0 ] || echo "failed: $current_check" >&2' EXIT

fail() {
  printf '%s\n' "$*" >&2
  exit 1
}

compile() {
  c++ -std=c++20 -O2 -Wall -Wextra -Werror -Idist/c "$@" dist/c/libsewerlog.a -pthread
}

# Prints a log from manhole $1 to $2, of a pipe that's $3 metres long. Any other arguments are its
# entries.
log_between() {
  printf 'pipe P\nfrom %s\nto %s\nlength %s m\n' "$1" "$2" "$3"
  shift 3
  for entry in "$@"; do printf '%s\n' "$entry"; done
}

# Runs the caller, and expects the exit code in $1. What it prints goes to $output.
run() {
  expected=$1
  shift
  code=0
  dist/sewer "$@" >$output 2>&1 || code=$?
  [ "$code" = "$expected" ] || fail "sewer $*: exited with $code, and not $expected"
}

expect_equal() {
  [ "$1" = "$2" ] || fail "expected '$2', but got '$1'"
}

# Expects the whole output to be what's on standard input.
expect_output() {
  diff - $output >$work/difference || fail "the output differs: $(head -n 20 $work/difference)"
}

# Expects the pattern in $2 to match as many lines of the output as $1 says.
expect_count() {
  count=$(grep -c "$2" $output) || true
  [ "$count" = "$1" ] || fail "expected $1 lines to match '$2', but $count did"
}

# Runs the caller, and expects it to exit with 1 and a message that has $1 in it.
expect_refusal() {
  message=$1
  shift
  run 1 "$@"
  grep -qF "$message" $output || fail "sewer $*: expected '$message', but got '$(cat $output)'"
}

# Prints the distance and code of each bend in the output.
bends() {
  awk '/ L[LR]$/ { printf "%s %s, ", $1, $2 }' $output
}

# Two crews' logs of a pipe with bends. Only one of the bends is the same in both.
first_crews_bends() { log_between A B 20 '0 START' '8 LL' '10 LL' '12 STOP'; }
second_crews_bends() { log_between B A 20 '0 START' '10.1 LR' '12 LL' '14 STOP'; }
