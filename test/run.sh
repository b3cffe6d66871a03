#!/bin/sh
# Tests the output and exit codes of the built program, $PROGRAM. It runs in an empty folder.
set -eu

# Runs a command, saves what it prints in the files out and err, and checks its exit code.
expect_exit() {
  expected_code=$1
  shift
  code=0
  "$@" > out 2> err || code=$?
  if [ "$code" != "$expected_code" ]; then
    echo "$*: expected exit code $expected_code, but got $code: $(cat err)"
    exit 1
  fi
}

expect_text() {
  grep -qF -- "$2" "$1" || { echo "expected '$2' in $1, but got: $(cat "$1")"; exit 1; }
}

cp "$(dirname "$0")/../examples/desktop.json" theme.json
expect_exit 1 "$PROGRAM" check theme.json
expect_text out 'FAIL    button   raised  #767676  #f0f0f0     3.985  4.500'

expect_exit 2 "$PROGRAM" check missing
expect_text err 'no such file or folder'

# In an argument, the byte 0xff is escaped as U+10FEFF. Only that character itself names the control.
name=$(printf '\364\217\273\277')
sed "s/\"menu\": {/\"$name\": {/" theme.json > renamed.json
expect_exit 0 "$PROGRAM" check renamed.json --only "$name"
expect_exit 2 "$PROGRAM" check renamed.json --only "$(printf '\377')"
expect_text err '\x{ff}'

expect_exit 0 "$PROGRAM" --help
expect_text out usage

expect_exit 0 "$PROGRAM" repair theme.json --out repaired.json
expect_exit 0 "$PROGRAM" check repaired.json

ln -s theme.json link.json
expect_exit 2 "$PROGRAM" repair theme.json --out link.json
ln theme.json hard-link.json
expect_exit 2 "$PROGRAM" repair theme.json --out hard-link.json
expect_exit 2 "$PROGRAM" repair link.json --out theme.json
expect_exit 2 "$PROGRAM" repair /dev/stdin --out theme.json < theme.json
expect_text err "can't be the theme itself"
cmp theme.json "$(dirname "$0")/../examples/desktop.json"
