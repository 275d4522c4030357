#!/bin/sh
# Runs two months of two fleets' logs, 1.7 million rows each, through the built program.
# Each unit's name gives the truth about it, which its label has to match.
set -eu

make_logs="$(dirname "$0")/../demo/make_logs.py"

# Counts the units with each truth and label.
count_labels() {
  "$PROGRAM" --rated-ah 100 --summary "$@" logs.csv > summary.csv
  tail -n +2 summary.csv | tr -d '"' | awk -F '[-,]' '{ print $1, $4 }' | sort | uniq -c |
    awk '{ print $1, $2, $3 }' > labels
}

# The rests of an idle or a busy home show no deep cycles, so it's unknown whatever its state.
python3 "$make_logs" 100 60 > logs.csv
count_labels
diff - labels <<END
20 busy unknown
20 healthy healthy
20 idle unknown
20 undercharged undercharged
20 worn worn
END

# Spoiled copies of some rows, each just before its original, change no answer.
awk 'NR % 100 == 2 { print "\"" $0 } NR % 100 == 50 { print $0 "ERR" } { print }' logs.csv > torn.csv
bad_rows=$(($(wc -l < torn.csv) - $(wc -l < logs.csv)))
"$PROGRAM" --rated-ah 100 --summary --skip-bad-rows torn.csv > torn_summary.csv 2> warnings
cmp summary.csv torn_summary.csv
echo "battery-health: skipped $bad_rows bad rows" > count
tail -n +11 warnings | diff count -

# These homes have their lights on at sunset. A starved one never finishes a charge.
python3 "$make_logs" --floating 100 60 > logs.csv
count_labels --float-voltage 13.2
diff - labels <<END
20 busy unknown
20 healthy healthy
20 idle unknown
20 undercharged unknown
20 worn worn
END
