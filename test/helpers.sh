# What the scripts in this folder share. Each of them starts in an empty folder, with the built
# program's path in $PROGRAM.

river="$(dirname "$0")/../examples/river.txt"

# Prints the example as far as its first language.
declarations() { sed '/^language/,$d' "$river"; }

# Runs a command, saves what it prints in the files out and err, and checks its exit code.
expect_exit() {
  expected_code=$1
  shift
  code=0
  "$@" > out 2> err || code=$?
  if [ "$code" != "$expected_code" ]; then
    echo "$*: expected exit code $expected_code, but got $code: $(cat err)"
    exit 1
  fi
}

# Checks that a file has some text in it.
expect_text() {
  grep -qF -- "$2" "$1" || { echo "expected '$2' in $1, but got: $(cat "$1")"; exit 1; }
}
