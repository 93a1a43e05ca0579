#!/bin/sh
# A report that can't be written exits with 3, though the structure stands.
[ -c /dev/full ] || { echo "there's no /dev/full" > "$SKIP_FILE"; exit 0; }
printf 'joint A 0 0\nsupport A\n' | "$PROGRAM" > /dev/full 2> errors
[ $? -eq 3 ] && grep -q 'the report is incomplete' errors
