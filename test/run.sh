#!/bin/sh
# Tests the output and exit codes of the built program, $PROGRAM. It runs in an empty folder.
set -eu

# Runs a command, saves what it prints in the files out and err, and checks its exit code.
expect_exit() {
  expected_code=$1
  shift
  code=0
  "$@" > out 2> err || code=$?
  if [ "$code" != "$expected_code" ]; then
    echo "$*: expected exit code $expected_code, but got $code: $(cat err)"
    exit 1
  fi
}

expect_text() {
  grep -qF -- "$2" "$1" || { echo "expected '$2' in $1, but got: $(cat "$1")"; exit 1; }
}

printf 'format UQ0.8\npeak 1\nsteps 2\nwarmup steps=2 from=0.3 to=0.9\n' > in
expect_exit 0 "$PROGRAM" in --table bin --listing hex
expect_text out 'peak entry 0x99'
expect_text hex '4c  // 0'
printf '\114\231' | cmp - bin

# A schedule needn't have a name on the disk. The shell's <(generate) is a pipe like the second.
for script in \
  'cat in | "$PROGRAM" /dev/stdin "$@"' \
  'cat in | "$PROGRAM" /dev/fd/3 "$@" 3<&0 < /dev/null' \
  'cp in gone && exec 3< gone && rm gone && "$PROGRAM" /dev/fd/3 "$@"'
do
  rm -f piped_bin piped_hex
  expect_exit 0 sh -c "$script" sh --table piped_bin --listing piped_hex
  cmp bin piped_bin
  cmp hex piped_hex
done

# /dev/null does without one output, and leaves the other as it would be.
expect_exit 0 "$PROGRAM" in --table /dev/null --listing only_hex
cmp hex only_hex
expect_exit 0 "$PROGRAM" in --table only_bin --listing /dev/null
cmp bin only_bin
expect_exit 2 "$PROGRAM" in --table /dev/null --listing /dev/null

# A table that can't fit in memory ends the run before any file is written.
most=281474976710656
printf 'format UQ0.8\npeak 1\nsteps %s\nconstant steps=%s value=0\n' $most $most > huge
expect_exit 102 "$PROGRAM" huge --table bin --listing hex
cmp hex only_hex
cmp bin only_bin

# A report that can't be printed is a failure, though both files are saved.
expect_exit 3 sh -c '"$PROGRAM" in --table saved_bin --listing saved_hex > /dev/full'
expect_text err 'the report was lost'
cmp hex saved_hex
cmp bin saved_bin

# A link is another name for the schedule, so it can't be an output either.
ln -s in soft
ln in hard
for name in soft hard; do
  expect_exit 2 "$PROGRAM" in --table "$name" --listing hex
  expect_text err 'three different files'
  expect_exit 2 "$PROGRAM" in --table bin --listing "$name"
  expect_text err 'three different files'
done

# Nor can the file behind a descriptor.
expect_exit 2 "$PROGRAM" /dev/fd/3 --table in --listing hex 3< in
expect_text err 'three different files'

# This link leads nowhere until the table has been written.
ln -s new dangling
expect_exit 3 "$PROGRAM" in --table new --listing dangling
expect_text err 'the listing was lost'

expect_exit 2 "$PROGRAM" in --table bin
expect_text err listing

# A sweep whose shell variable is empty mustn't compile the schedule as it's written.
for option in '--scale' '--scale ""' '--scale='; do
  expect_exit 2 sh -c '"$PROGRAM" in --table bin --listing hex '"$option"
  expect_text err --scale
done

expect_exit 0 "$PROGRAM" --help
expect_text out usage
expect_text out '--scale K'
