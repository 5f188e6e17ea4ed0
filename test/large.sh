#!/bin/sh
# Searches a recording with the most channels that are allowed, and a very long one.
set -eu

"$PROGRAM" generate - --channels 65536 --channel-mhz 0.004 --seconds 0.4 --pulse 0.1,200,30,2 |
  "$PROGRAM" search - > out
cat out
grep -q '^Found  *1 candidate ' out
grep -Eq '^ +1 +0\.100000 +(199|200)\.[0-9]+ +2\.000 .* burst$' out

"$PROGRAM" generate - --channels 16 --channel-mhz 16 --seconds 2000 --pulse 1999,25,30,2 |
  "$PROGRAM" search - > out
cat out
grep -q '^Found  *1 candidate ' out
grep -Eq '^ +1 +1999\.000000 +(24|25)\.[0-9]+ +2\.000 .* burst$' out

# The same again, with blanks across each burst.
"$PROGRAM" generate - --channels 65536 --channel-mhz 0.004 --seconds 0.4 --pulse 0.1,200,30,2 |
  "$PROGRAM" search - --blank 0.15-0.16 --blank 0.2-1:100-30000 --clean > out
cat out
grep -q '^Blanked  *6,635,560 samples (requested)' out
grep -q '^Found  *1 candidate ' out
grep -Eq '^ +1 +0\.100000 +(199|200)\.[0-9]+ +2\.000 .* burst$' out

"$PROGRAM" generate - --channels 16 --channel-mhz 16 --seconds 2000 --pulse 1999,25,30,2 |
  "$PROGRAM" search - --blank 1-1000 --blank 1999.005-1999.008 --clean > out
cat out
grep -q '^Blanked  *15,984,048 samples (requested)$' out
grep -q '^Found  *1 candidate ' out
grep -Eq '^ +1 +1999\.000000 +(24|25)\.[0-9]+ +2\.000 .* burst$' out

# And again with the zero-DM filter. In the most channels, a level that's raised for long leaves no
# candidate, though the means are rounded.
"$PROGRAM" generate - --channels 65536 --channel-mhz 0.004 --seconds 0.4 --pulse 0.1,200,30,2 \
  --pulse 0.3,0,700,70 | "$PROGRAM" search - --zero-dm > out
cat out
grep -q '^Found  *1 candidate ' out
grep -Eq '^ +1 +0\.100000 +(199|200)\.[0-9]+ +2\.000 .* burst$' out

"$PROGRAM" generate - --channels 16 --channel-mhz 16 --seconds 2000 --pulse 1999,25,30,2 |
  "$PROGRAM" search - --blank 1-1000 --blank 1999.005-1999.008:3 --clean --zero-dm > out
cat out
grep -q '^Found  *1 candidate ' out
grep -Eq '^ +1 +1999\.000000 +(24|25)\.[0-9]+ +2\.000 .* burst$' out
