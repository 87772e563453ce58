#!/bin/sh
# Runs the built program, $PROGRAM, on the largest volumes and on the longest forecast.
set -eu

header=tier,litres,evaporation_percent,max_transfer,vintages

expect_line() {
  grep -qE -- "$1" out || { echo "expected '$1', but the output began: $(head -2 out)"; exit 1; }
}

# The largest tiers, the smallest case and the widest span of vintages. Three billion litres settle
# at 900 years if 3,333,333.333333… litres are drawn.
printf '%s\n' "$header" A,1000000000,0,,1000 B,1000000000,0,,9999 C,1000000000,0,,9000 > extreme.csv
"$PROGRAM" extreme.csv --age 900 --case-litres 0.000001 > out
expect_line '^Promise up to 3,333,333,333,333 cases .* from 10000 for '

# The last allowed year has five digits here, and a year's orders can be a billion litres.
code=0
"$PROGRAM" extreme.csv --age 900 --case-litres 0.000001 --cases 1000000000000000 \
  --from earliest --orders 10050:1000000000000000 > out || code=$?
[ "$code" -eq 1 ] || { echo "the largest order exited with $code"; exit 1; }
expect_line '^With the orders alone, the target is met'
expect_line '^Waiting until any year up to 10050 would not allow 1,000,000,000,000,000 cases a year'

# Volumes with few common factors make the longest fractions.
echo "$header" > deep.csv
for tier in $(seq 1 20); do
  echo "Tier $tier,$((999999999 - tier * 7919)).37,0.37,,$((2027 - tier * 2))" >> deep.csv
done
"$PROGRAM" - --age 30 --years 200 < deep.csv > out
expect_line '^Total( +100\.00){20}$'

# All 200 bottlings and the long run meet the target.
old_enough=$(sed -n '/^Year /,/^Long run/p' out | awk 'NR > 1 && $NF >= 30' | wc -l)
[ "$old_enough" -eq 201 ] || { echo "only $old_enough of 201 ages meet the target"; exit 1; }

# The earliest year is a late one, and there's an order in every year from then on.
"$PROGRAM" deep.csv --age 80 --from earliest --orders "$(seq 2068 2076 | sed 's/$/:1000/')" > out
expect_line '^Promise up to 23,661,149 cases .* from 2068 for '

# Among trillions of counts, it finds where the smaller ones start to fail.
printf '%s\n' "$header" A,900000000,80,,1727 B,900000000,0,,2026 C,90000000,0,,1927 > gap.csv
"$PROGRAM" gap.csv --age 22 > out
expect_line '^Promise 4,741,006 to 5,281,500 cases'
"$PROGRAM" gap.csv --age 22 --case-litres 0.000001 > out
expect_line '^Promise 42,669,052,615,024 to 47,533,508,435,041 cases'

# Those trillions of cases, on the largest pallets.
"$PROGRAM" gap.csv --age 22 --case-litres 0.000001 --pallet 10000 > out
expect_line '^In whole pallets of 10,000 cases, promise 4,753,350,843 pallets a year \(47,533,508,430,000 cases\)'
expect_line '^Yearly transfers in litres, at 47,533,508,430,000 cases'

# A row for each of 100,000 barrels, with the first one pasted again at the end.
{ echo "$header"; seq 1 100000 | sed 's/.*/Barrel &,225,3,,2026/'; echo 'barrel 1,225,3,,2026'; } > barrels.csv
code=0
"$PROGRAM" barrels.csv --age 8 2> out || code=$?
[ "$code" -eq 2 ] || { echo "a repeated name exited with $code"; exit 1; }
expect_line '^solera: "Barrel 1" is on lines 2 and 100002,'

# Two ditto marks, with all those barrels between them.
{ echo "$header,note"; echo 'A,9,0,,2026,"'; sed 1d barrels.csv; echo 'B,9,0,,2020,"'; } > dittos.csv
code=0
"$PROGRAM" dittos.csv --age 8 2> out || code=$?
[ "$code" -eq 2 ] || { echo "a row of many lines exited with $code"; exit 1; }
expect_line '^solera: line 2: each row has to be on one line'

# Advice that couldn't be written mustn't exit as if it had been.
if [ -w /dev/full ]; then
  code=0
  "$PROGRAM" gap.csv --age 22 > /dev/full 2> out || code=$?
  [ "$code" -eq 3 ] || { echo "lost output exited with $code"; exit 1; }
  expect_line '^solera: the output is incomplete'
fi
