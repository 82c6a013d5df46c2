#!/bin/sh
# Runs the built program, $PROGRAM, against the demo's servers, over real sockets.
set -eu
demo=$(dirname "$0")/../demo

code=0
python3 "$demo/servers.py" "$demo/brake-unit.json" "$PORT" \
  "$PROGRAM" BCU-4 --hardware CFG-B --out report > summary || code=$?
test "$code" = 1
echo "Edition BCU-4 on CFG-B: 3 of 8 satisfied, 8 gaps, 1 unlinked test." | diff - summary

cut -d, -f1,2 report/gaps.csv | tail -n +2 > gaps
diff - gaps <<END
SYS-2,child
SYS-2,child
SYS-2,child
SYS-2,child
ENV-1,outdated
ENV-2,wrong hardware
ENV-3,failed
ENV-4,missing
END
grep -q "approved by Ines Roy in AP-31" report/evidence.csv
grep -q "^TP-30,Salt fog" report/unlinked-tests.csv
grep -q "from −55 °C" report/report.html
test ! -e report/similarities.csv

code=0
python3 "$demo/servers.py" "$demo/brake-unit.json" "$PORT" \
  "$PROGRAM" BCU-4 --hardware CFG-B --similarity --out credited > summary || code=$?
test "$code" = 1
echo "Edition BCU-4 on CFG-B: 4 of 8 satisfied (1 by similarity), 6 gaps, 1 unlinked test." | diff - summary
grep -q "^ENV-2,satisfied by similarity," credited/evidence.csv
tail -n +2 credited/similarities.csv | tr -d '\r' > lines
echo "ENV-2,TP-21,T-104,CFG-A,SIM-7,Tomas Berg,BCU-4,CFG-B" | diff - lines

code=0
python3 "$demo/servers.py" "$demo/brake-unit.json" "$PORT" \
  "$PROGRAM" BCU-4 --hardware CFG-B --since 2024-10-02T00:00:00Z --out formal > summary || code=$?
test "$code" = 1
echo "Edition BCU-4 on CFG-B since 2024-10-02T00:00:00Z: 1 of 8 satisfied, 10 gaps, 1 unlinked test." | diff - summary
grep -q "^BRK-1,missing,TP-10 has no pass on record for this requirement since 2024-10-02T00:00:00Z," formal/gaps.csv

# The servers have stopped now.
code=0
REQUIREMENTS_URL=$URL TESTS_URL=$URL "$PROGRAM" BCU-4 --hardware CFG-B --out second 2> errors || code=$?
test "$code" = 3
grep -q "can't read edition BCU-4" errors
test ! -e second
