#!/bin/sh
# Tests the output and exit codes of the built program, $PROGRAM. It runs in an empty folder.
set -eu

# Runs a command, saves what it prints in the files out and err, and checks its exit code.
expect_exit() {
  expected_code=$1
  shift
  code=0
  "$@" > out 2> err || code=$?
  if [ "$code" != "$expected_code" ]; then
    echo "$*: expected exit code $expected_code, but got $code: $(cat err)"
    exit 1
  fi
}

expect_text() {
  grep -qF -- "$2" "$1" || { echo "expected '$2' in $1, but got: $(cat "$1")"; exit 1; }
}

cp "$(dirname "$0")/../examples/maya.json" .
expect_exit 0 "$PROGRAM" pack maya.json old.board
expect_text old.board TALK1

expect_exit 0 "$PROGRAM" refit old.board new.board --grid 3x4
expect_text out 'Pages: 4 before, 7 after.'
expect_exit 0 "$PROGRAM" show new.board
expect_text out 'Food 2 (3x4)'

expect_exit 1 "$PROGRAM" refit old.board tiny.board --grid 2x2
test ! -e tiny.board

# The old file is safe under any of its names.
cp old.board copy.board
ln -s old.board link.board
expect_exit 3 "$PROGRAM" refit old.board link.board --grid 3x4
expect_exit 3 "$PROGRAM" refit old.board link.board --grid 3x4 --replace
expect_exit 3 "$PROGRAM" refit link.board "$PWD/old.board" --grid 3x4 --replace
expect_exit 3 "$PROGRAM" refit /dev/stdin old.board --grid 3x4 --replace < old.board
cmp old.board copy.board

# It's safe if it's piped in, too.
printf 'TALK1t\37\24}\0\1\4Home\1\4\1\0\0\0Z\3yes\0\0\1\0\0\0F\2no\0\0' > piped.board
printf '\1\0\0\0$\3tea\0\0\1\0\0\0\24\4stop\0\0' >> piped.board
cat piped.board | expect_exit 3 "$PROGRAM" refit /dev/stdin piped.board --grid 1x3 --replace
expect_text err "\"piped.board\": it's the old board"
test ! -s out
expect_exit 0 "$PROGRAM" show piped.board
printf 'Home (1x4)\nyes  no  tea  stop\n' | cmp - out

# --replace follows a link, even one that leads nowhere yet, and leaves no other file behind.
mkdir tries
ln -s try.board tries/latest
expect_exit 0 "$PROGRAM" refit old.board tries/latest --grid 2x3 --replace
expect_exit 0 "$PROGRAM" refit --replace old.board tries/latest --grid 3x4
cmp tries/try.board new.board
test -L tries/latest
test "$(ls -A tries | wc -l)" -eq 2

# The program's limits let it remove NEW's leftovers, even from a folder that a link leads to.
ln -s tries/try.board elsewhere
for save in 'pack maya.json tries/try.board' 'refit old.board elsewhere --grid 3x4 --replace'; do
  rm tries/try.board
  cp old.board tries/.try.board.ffdef4949e1e1440-3.saving~
  expect_exit 0 "$PROGRAM" $save
  test ! -s err
  test "$(ls -A tries | wc -l)" -eq 2
done

# Runs that replace one file at once don't get in each other's way.
for round in $(seq 50); do
  for run in 1 2 3 4; do
    "$PROGRAM" refit old.board raced.board --grid 3x4 --replace > /dev/null 2>> race_errors &
  done
  wait
  cmp raced.board new.board
  if [ $((round % 2)) = 0 ]; then rm raced.board; fi
done
test ! -s race_errors || { cat race_errors; exit 1; }

# It writes nothing into a folder, a pipe or a device. Here /dev/stdout leads to the file out.
mkfifo pipe
ln -s /dev/null null
for name in tries pipe null /dev/null /dev/stdout /./dev/stdout /dev/stderr; do
  expect_exit 3 "$PROGRAM" refit old.board $name --grid 3x4 --replace
  expect_text err "${name#/.}\": it's a "
  test ! -s out
done

# A new board is its owner's alone, whatever the umask.
for mask in 000 022 077; do
  (
    umask $mask
    expect_exit 0 "$PROGRAM" pack maya.json packed$mask
    chmod 666 old.board
    expect_exit 0 "$PROGRAM" refit old.board fitted$mask --grid 3x4
    cp old.board replaced$mask
    chmod 666 replaced$mask
    expect_exit 0 "$PROGRAM" refit old.board replaced$mask --grid 3x4 --replace
    ls -l packed$mask fitted$mask replaced$mask | cut -c 1-10 | uniq > modes
    test "$(cat modes)" = -rw------- || { echo "umask $mask gave $(cat modes)"; exit 1; }
  )
done

expect_exit 2 "$PROGRAM" pack missing new.board
expect_text err 'no such file or folder'

expect_exit 0 "$PROGRAM" --help
expect_text out usage
