#!/bin/sh
# Has Go judge the verdicts on generated functions that lower-case a field.
exec python3 "$(dirname "$0")/against_go.py" --lower
