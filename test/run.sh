#!/bin/sh
# Tries the built program, $PROGRAM, on a real disk. It runs in an empty folder.
set -eu

printf '0 0 0\n1 0 0\n2 0 0\n' > scan
"$PROGRAM" scan 2 1 --out sets/ > /dev/null
printf '0 0 0\n2 0 0\n' | cmp - sets/spacing-2.xyz
printf '0 0 0\n2 0 0\n1 0 0\n' | cmp - sets/spacing-1.xyz

# A run that fails leaves nothing behind.
echo '3 0' >> scan
code=0
"$PROGRAM" scan 1 --out unfinished 2> errors || code=$?
[ "$code" = 1 ]
grep -q '^thin: scan:4: ' errors
[ "$(ls -A | tr '\n' ' ')" = 'errors scan sets ' ]

# Sorting leaves no temporary files, and says so if it has nowhere to put them.
mkdir temp
printf '0 0 0\n0 0 1\n' > stacked
TMPDIR=$PWD/temp "$PROGRAM" stacked 2 --highest-first 3 --out sorted > /dev/null
echo '0 0 1' | cmp - sorted/spacing-2.xyz
rmdir temp
code=0
TMPDIR=$PWD/temp "$PROGRAM" stacked 2 --highest-first 3 --out unsorted 2> errors || code=$?
[ "$code" = 1 ]
grep -q 'temp: no such file or folder' errors

# In the order of its lines, a scan doesn't need any, and it makes no fuss about that.
TMPDIR=$PWD/temp "$PROGRAM" stacked 2 --out roomless > /dev/null 2> errors
echo '0 0 0' | cmp - roomless/spacing-2.xyz
[ ! -s errors ]

# A scan can come from a pipe, a named pipe, or a file on standard input.
printf '0 0 0\n1 0 0\n2 0 0\n' > scan
mkfifo fifo
timeout 60 sh -c 'cat scan > fifo' &
"$PROGRAM" fifo 2 1 --out named > /dev/null
wait
cat scan | "$PROGRAM" - 2 1 --out piped > /dev/null
"$PROGRAM" - 2 1 --out redirected < scan > /dev/null
for folder in named piped redirected; do diff -r sets "$folder"; done

# So can each of several scans.
timeout 60 sh -c 'printf "1\n1 0 0\n" > fifo' &
echo '2 0 0' > last
printf '1\n0 0 0\n' | "$PROGRAM" - fifo "$PWD/last" 2 1 --out several > /dev/null
wait
diff -r sets several

# The sets are saved even if the summary can't be printed.
code=0
"$PROGRAM" scan 2 1 --out unreported >&- 2> errors || code=$?
[ "$code" = 101 ]
diff -r sets unreported
