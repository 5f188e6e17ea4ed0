#!/bin/sh
# Searches a recording with the most channels that are allowed, and a very long one.
set -eu

"$PROGRAM" generate - --channels 65536 --channel-mhz 0.004 --seconds 0.4 --pulse 0.1,200,30,2 |
  "$PROGRAM" search - > out
cat out
grep -q '^Found  *1 candidate ' out
grep -Eq '^ +1 +0\.100000 +(199|200)\.[0-9]+ +2\.000 .* burst$' out

"$PROGRAM" generate - --channels 16 --channel-mhz 16 --seconds 2000 --pulse 1999,25,30,2 |
  "$PROGRAM" search - > out
cat out
grep -q '^Found  *1 candidate ' out
grep -Eq '^ +1 +1999\.000000 +(24|25)\.[0-9]+ +2\.000 .* burst$' out
