#!/bin/sh
# Tests the output and exit codes of the built program, $PROGRAM. It runs in an empty folder.
set -eu

# Runs a command, saves what it prints in the files out and err, and checks its exit code.
expect_exit() {
  expected_code=$1
  shift
  code=0
  "$@" > out 2> err || code=$?
  if [ "$code" != "$expected_code" ]; then
    echo "$*: expected exit code $expected_code, but got $code: $(cat err)"
    exit 1
  fi
}

expect_text() {
  grep -qF -- "$2" "$1" || { echo "expected '$2' in $1, but got: $(cat "$1")"; exit 1; }
}

cp -R "$(dirname "$0")/../examples" .

expect_exit 0 "$PROGRAM" examples/spanish.course
expect_text out 'No problems in 4 lessons, with 30 ways to fill the exercises.'

expect_exit 1 "$PROGRAM" examples/spanish.course examples/faulty-lesson.course
diff examples/faulty-lesson.report out

expect_exit 0 "$PROGRAM" examples/french.course
expect_text out 'No problems in 2 lessons, with 42 ways to fill the exercises.'

expect_exit 0 "$PROGRAM" --samples 100 examples/french.course
expect_text out "  j'aime l'ami du chat."

grep -v 'teaches contraction' examples/french.course > french.course
expect_exit 1 "$PROGRAM" french.course
expect_text out 'french.course:59: untaught change: lesson `liking` uses `contraction`'
expect_text out "sentence from \`likes\`: j'aime l'ami du chat."

# The second head is free, so this would yield "el gato es el vaca".
cat > two-heads <<'END'
template t: {el} {n: animals}
  head el n
template u: {s: the_animal} {ser} {t}
  agree ser t with s
lesson z
  requires plurals
  teaches ser
  exercise u
END
expect_exit 1 "$PROGRAM" examples/spanish.course two-heads
expect_text out 'two-heads:1: no agreement: nothing makes slot `el` of `t` agree in gender and number'

printf 'list sizes: pequeño\n' > unknown
expect_exit 2 "$PROGRAM" unknown
expect_text err "unknown:1: there's no word, list or template named \`pequeño\`"

expect_exit 2 "$PROGRAM" missing
expect_text err 'no such file or folder'

# A report that's lost mustn't look like a pass.
if [ -w /dev/full ]; then
  expect_exit 3 sh -c '"$PROGRAM" examples/spanish.course > /dev/full'
  expect_text err 'the report is incomplete'
  expect_exit 3 sh -c '"$PROGRAM" --samples 3 examples/spanish.course > /dev/full'
fi

expect_exit 0 "$PROGRAM" --help
expect_text out usage
