#!/bin/sh
# Adds the library to another project, as README.md says to, and runs the demo there.
set -eu

project=$(cd "$(dirname "$0")/.." && pwd)
stet new payroll tool empty
cd payroll
stet add "$project/src/hours_bank" hotel/hours_bank

sed -e 's|import /src/hours_bank/hours_bank|import hotel/hours_bank|' \
  -e 's|import /src/hours_bank/|import hotel/hours_bank/|' \
  "$project/example/demo.stet" > src/main.stet
stet run src/main.stet > printed

diff - printed <<'END'
360 minutes are banked
a manager may ask for 1440 more
360 will be paid in the week of 2026-11-23
END
