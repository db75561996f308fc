# Runs the built program, for the shell scripts here.
set -eu

toy="python3 '$(dirname "$0")/toy_editor.py'"

# Runs the program, saves its output in the files out and err, and checks its exit code.
expect_exit() {
  expected=$1
  shift
  code=0
  "$PROGRAM" "$@" > out 2> err || code=$?
  [ "$code" = "$expected" ] || { echo "expected exit $expected, got $code"; cat out err; exit 1; }
}

# Checks that some line of the file matches the pattern.
expect_line() { grep -qE -- "$2" "$1" || { echo "no line matches '$2'"; tail -40 "$1"; exit 1; }; }
