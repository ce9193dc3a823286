#!/bin/sh
# Generates all 3,996 sheets, checks their badges and letters, and finishes each by hints whose
# words it checks. This takes some minutes, so it's left out of the tests. Run it from the project's
# top after any change to the generator, the solver, the hints, the badges or the letters.
set -e
for level in frost pond floe glacier; do
  report=$(stet eval --for 30m site/src/generator.stet \
    "check_sheet(SheetName { level: :$level, number: each(1..=999) })")
  echo "$level: $report"
  case "$report" in *"=> ok (all 999 cases)") ;; *) exit 1 ;; esac
done
