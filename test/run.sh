#!/bin/sh
# Runs the built program, $PROGRAM, in an empty folder.
set -eu

mkdir court
cat > court/court.json <<'END'
{"name": "Test Court", "time_zone": "UTC", "first_day": "2026-01-01",
 "thresholds": [{"seconds": 3600}], "probes": ["a"], "required_probes": 1}
END

"$PROGRAM" draft court 2026-01-02 | grep -q '^Finding: undetermined$'
