#!/bin/sh
# The built program finds this shell's descriptors on a file, by whichever name they were opened.
set -e

: > log
ln log hard
ln log removed
ln -s log soft
exec 3> log 4>> hard 5<> removed 6< soft 7> other
rm removed
printf 'hello' >&3

"$PROGRAM" soft $$ $$ -n 2 | awk '$2 == '$$' { print $4, $5, $6, $7 }' > out
diff - out <<END
3 write 1-2 5
4 append 1-2 0
5 read+write 1-2 0
6 read 1-2 0
END
