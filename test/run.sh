#!/bin/sh
# Tests the output and exit codes of the built program, $PROGRAM. It runs in an empty folder.
set -eu

# Runs a command, saves what it prints in the files out and err, and checks its exit code.
expect_exit() {
  expected_code=$1
  shift
  code=0
  "$@" > out 2> err || code=$?
  if [ "$code" != "$expected_code" ]; then
    echo "$*: expected exit code $expected_code, but got $code: $(cat err)"
    exit 1
  fi
}

expect_text() {
  grep -qF -- "$2" "$1" || { echo "expected '$2' in $1, but got: $(cat "$1")"; exit 1; }
}

project=$(dirname "$0")/..

# Checks that README.md shows the whole of a file, as an indented block.
expect_in_readme() {
  case "$(cat "$project/README.md")" in
    *"$(sed 's/^./    &/' "$1")"*) ;;
    *) echo "README.md doesn't show: $(cat "$1")"; exit 1 ;;
  esac
}

expect_in_readme "$project/examples/trio.txt"
expect_exit 0 "$PROGRAM" "$project/examples/trio.txt"
expect_text out 'Phrase 2, Amen'
expect_in_readme out
expect_exit 0 "$PROGRAM" --absent Bea "$project/examples/trio.txt"
expect_text out 'planned afresh'
expect_in_readme out

expect_exit 0 "$PROGRAM" "$project/examples/fugue.txt"
expect_text out 'Gus   bass     rests'

cat > in <<'END'
part alto: at least 1
singer Ann: alto, lasts 2, breathes 1
singer Bea: alto, lasts 3, breathes 1
row: Ann, Bea
phrase Kyrie: 5
protect: 0 to 3
END
expect_exit 0 "$PROGRAM" in
expect_text out 'Bea  alto  3 to 4'

echo 'protect: 0 to 5' >> in
expect_exit 1 "$PROGRAM" in
expect_text err 'Kyrie: impossible'

expect_exit 2 "$PROGRAM" missing
expect_text err 'no such file or folder'

expect_exit 0 "$PROGRAM" --help
expect_text out usage
