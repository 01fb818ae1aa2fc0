#!/bin/sh
# A report that couldn't be written mustn't pass for a good plan.
set -u

if [ ! -w /dev/full ]; then
  echo "this machine has no /dev/full" > "$SKIP_FILE"
  exit 0
fi

"$PROGRAM" "$(dirname "$0")/../example" > /dev/full 2> complaint
[ $? -eq 3 ] && grep -q '^orchard: the output is incomplete' complaint
