#!/bin/sh
# A report that can't be written gives exit code 3, and says so.
set -eu

cat > small.camp <<END
pumping 06:00-08:00
source tower head=10
block A from=tower zone=z length=10 diameter=50 elevation=0 households=1 people=5 need=35 tank=500
END

code=0
"$PROGRAM" small.camp >&- 2> message || code=$?
test "$code" -eq 3
grep -q 'the report is incomplete' message
