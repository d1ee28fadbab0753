#!/bin/sh
# Fails if the package has a guard that only its claims rule out. That meets its own `must not
# panic`, but not an importer's, whose release would be refused.
set -eu

report=$(stet check -v meetmask.stet 2>&1)
echo "$report"
echo "$report" | grep -Eqx 'Guards +[0-9]+ proved, 0 remain'
