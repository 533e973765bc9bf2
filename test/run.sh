#!/bin/sh
# Tries the built program, $PROGRAM, on a real disk. It runs in an empty folder.
set -eu

printf '0 0 0\n1 0 0\n2 0 0\n' > scan
"$PROGRAM" scan 2 1 --out sets/ > /dev/null
printf '0 0 0\n2 0 0\n' | cmp - sets/spacing-2.xyz
printf '0 0 0\n2 0 0\n1 0 0\n' | cmp - sets/spacing-1.xyz

# A run that fails leaves nothing behind.
echo '3 0' >> scan
code=0
"$PROGRAM" scan 1 --out unfinished 2> errors || code=$?
[ "$code" = 1 ]
grep -q '^thin: scan:4: ' errors
[ "$(ls -A | tr '\n' ' ')" = 'errors scan sets ' ]
