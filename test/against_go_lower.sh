#!/bin/sh
# Has Go judge the verdicts on generated functions that lower-case a field. This is a script
# of its own because scripts run side by side, and as one they'd take over a minute.
exec python3 "$(dirname "$0")/against_go.py" --lower
