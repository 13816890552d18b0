#!/bin/sh
# Each command that prints exits with 2 if the disk is full.
set -eu

# Not every system has this device.
[ -c /dev/full ] || exit 0

echo 'memory 99  text "Hi" show halt' > hi.tasm
"$PROGRAM" assemble hi.tasm -o hi.tale
for command in list dump run; do
  code=0
  "$PROGRAM" $command hi.tale > /dev/full 2> errors || code=$?
  echo "$command: $code: $(cat errors)" > outcome
  echo "$command: 2: reword: \"standard output\": the disk is full" | diff - outcome
done
