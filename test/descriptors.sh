#!/bin/sh
# The built program finds this shell's descriptors on a file, by whichever name they were opened.
set -e

: > log
ln log hard
ln log removed
ln -s log soft
exec 3> log 4>> hard 5<> removed 6< soft 7> other
rm removed
printf 'hello' >&3

"$PROGRAM" soft $$ $$ | cat > out
diff - out <<END
pid $$ fd 3 write 5
pid $$ fd 4 append 0
pid $$ fd 5 read+write 0
pid $$ fd 6 read 0
END
