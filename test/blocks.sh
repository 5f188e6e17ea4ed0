#!/bin/sh
# Searches recordings in which wide blocks of channels are noisy.
set -eu

"$PROGRAM" generate sky.fil --noisy 40-79 --pulse 2,300,15,4
"$PROGRAM" search sky.fil > out
diff - out <<'END'
Recording  10 s, 256 channels from 1245 to 1500 MHz
Masked     40-79 (noisy)
Searched   662 trial delays, up to DM 1000.37
Found      1 candidate from 95 detections

Rank  Arrival (s)      DM  Width (ms)    S/N  Detections  Label
   1     2.000000  300.23       4.000  11.83          95  burst
END
"$PROGRAM" search sky.fil --mask 40-79 | sed s/requested/noisy/ | diff - out

"$PROGRAM" generate sky.fil --channels 1024 --channel-mhz 0.25 --seconds 3 \
  --noisy 0-149,600-759 --pulse 1,120,20,2
"$PROGRAM" search sky.fil --max-dm 200 > out
diff - out <<'END'
Recording  3 s, 1024 channels from 1244.25 to 1500 MHz
Masked     0-149,600-759 (noisy)
Searched   150 trial delays, up to DM 201.31
Found      1 candidate from 43 detections

Rank  Arrival (s)      DM  Width (ms)    S/N  Detections  Label
   1     1.000613  118.90       2.000  14.97          43  burst
END

"$PROGRAM" generate - --noisy 0-19 | "$PROGRAM" search - | grep -x 'Masked  *0-19 (noisy)'

"$PROGRAM" generate - --channels 65536 --channel-mhz 0.004 --seconds 0.3 --noisy 43691-65535 |
  "$PROGRAM" search - --max-dm 10 | grep -x 'Masked  *43691-65535 (noisy)'
