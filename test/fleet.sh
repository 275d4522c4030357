#!/bin/sh
# Runs two months of a fleet's logs, 1.7 million rows, through the built program. Each unit's name
# gives the truth about it, which its label has to match.
set -eu

python3 "$(dirname "$0")/../demo/make_logs.py" 100 60 > logs.csv
"$PROGRAM" --rated-ah 100 --summary logs.csv > summary.csv

# The rests of an idle or a busy home show no deep cycles, so it's unknown whatever its state.
tail -n +2 summary.csv | tr -d '"' | awk -F '[-,]' '{ print $1, $4 }' | sort | uniq -c |
  awk '{ print $1, $2, $3 }' > labels
diff - labels <<END
20 busy unknown
20 healthy healthy
20 idle unknown
20 undercharged undercharged
20 worn worn
END
