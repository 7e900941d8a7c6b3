#!/bin/sh
# Tests the output and exit codes of the built program, $PROGRAM. It runs in an empty folder.
set -eu

# Runs a command, saves what it prints in the files out and err, and checks its exit code.
expect_exit() {
  expected_code=$1
  shift
  code=0
  "$@" > out 2> err || code=$?
  if [ "$code" != "$expected_code" ]; then
    echo "$*: expected exit code $expected_code, but got $code: $(cat err)"
    exit 1
  fi
}

expect_text() {
  grep -qF -- "$2" "$1" || { echo "expected '$2' in $1, but got: $(cat "$1")"; exit 1; }
}

cat > porch.show <<'END'
supply plug watts=1.5
hook left at=0,2,0
hook right at=4,2,0
string eaves hooks=left,right sag=0.5 supply=plug bulbs=3 watts=0.765
END

expect_exit 0 "$PROGRAM" bulbs porch.show --out bulbs.csv
expect_text bulbs.csv 1,eaves,plug,2.081,2.000,1.500,0.000

expect_exit 2 "$PROGRAM" bulbs missing
expect_text err 'no such file or folder'

# An output that can't even be looked at is still the output's fault.
ln -s loop loop
expect_exit 3 "$PROGRAM" bulbs porch.show --out loop
expect_exit 3 "$PROGRAM" bulbs - --out loop < porch.show
expect_exit 2 "$PROGRAM" bulbs loop --out bulbs.csv

# A named pipe isn't read to see whether it's a show.
mkfifo pipe
timeout 20 cat pipe > piped &
expect_exit 0 timeout 20 "$PROGRAM" bulbs porch.show --out pipe
wait
cmp piped bulbs.csv

expect_exit 0 "$PROGRAM" --help
expect_text out usage
