#!/bin/sh
# Runs README.md's first report and its recipe for payroll, as they're written there.
set -eu

project=$(cd "$(dirname "$0")/.." && pwd)
mkdir example tmp
cp "$project/example/contracts.csv" "$project/example/timesheet.csv" example/
ln -s "$PROGRAM" tmp/main

sed -n '/^    tmp\/main /,/^$/p' "$project/README.md" > first_report
sed -n '/^    worker  banked/,/^$/s/^    //p' "$project/README.md" > shown
test -s shown
sh first_report > printed
diff shown printed

sed -n '/^    echo worker,through/,/^    }$/p' "$project/README.md" > recipe
. ./recipe

header=worker,through,overtime,back_pay,deduct,refund,paid_ahead
cat > first_run <<END
$header
Ann,2026-09-28,4:30,0:00,0:00,0:00,0:00
Bo,2026-09-28,0:00,0:00,2:00,0:00,0:00
END
(echo "$header"; cat first_run) > first_record

pay 2026-09-28
cmp run.csv first_run
cmp paid.csv first_record

# Expects `pay` to fail with this code, and to leave both files as they were.
refused() {
  status=0
  pay "$2" 2> errors || status=$?
  test "$status" = "$1"
  cmp run.csv first_run
  cmp paid.csv first_record
}

refused 1 2026-09-28

# The same goes for a bad option, a missing file, and a command that fails partway through its run.
refused 2 2026-11-31

mv timesheet.csv away.csv
refused 2 2026-11-30
mv away.csv timesheet.csv

rm tmp/main
printf '#!/bin/sh\necho %s\necho Ann,2026-11-30,1\nexit 3\n' "$header" > tmp/main
chmod +x tmp/main
refused 3 2026-11-30
ln -sf "$PROGRAM" tmp/main

# None of that gets in the way of README.md's second period.
sed 's/30:30,worker/30:30,employer/' example/timesheet.csv > timesheet.csv
echo Ann,2026-08-10,43,employer >> timesheet.csv
pay 2026-11-30
diff - run.csv <<END
$header
Ann,2026-11-30,13:00,3:00,0:00,0:00,0:00
Bo,2026-11-30,0:00,0:00,0:00,2:00,0:00
END
cat first_record run.csv | cmp - paid.csv
