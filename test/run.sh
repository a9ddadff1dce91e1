#!/bin/sh
# Runs the built program, $PROGRAM, on what's too large or too real for a simulated machine: parcels of
# thousands of items, the largest postage, and output to a full disk. The later checks add duties by
# origin and a least amount to the rules.
set -eu

cat > rules.json <<'END'
{
  "currency": "EUR", "spread_postage_by": "weight", "customs_value": "goods_and_postage",
  "weight_tolerance_percent": 10,
  "rounding": {"conversion": {"to": 0.01, "mode": "half_up"}, "duty": {"to": 0.01, "mode": "down"}},
  "tariff": [{"category": "tea", "percent": 10, "per_kg": 2, "combine": "sum"}]
}
END

# Prints a parcel of $2 items, each of which has the fields in $1. Its postage is $3, or else 1000.01.
parcel() {
  item="{\"description\": \"Tea\", \"value\": 10, $1}"
  echo '{"currency": "EUR", "postage": '"${3:-1000.01}"', "items": ['
  for _ in $(seq 2 "$2"); do echo "$item,"; done
  echo "$item]}"
}

# Assesses standard input, and checks the exit code and one line of the worksheet.
expect() {
  code=0
  "$PROGRAM" rules.json - > out 2>&1 || code=$?
  [ "$code" = "$1" ] || { echo "expected exit code $1, but got $code"; exit 1; }
  grep -qF -- "$2" out || { echo "expected '$2', but got: $(tail -n 3 out)"; exit 1; }
}

# Every weight matters here, and the shares still add up.
parcel '"category": "tea", "weight": "1 kg"' 1000 | expect 3 'Provisional amount: 3100.00 EUR'
cents=$(awk '/Postage share/ { sub(/\./, "", $3); sum += $3 } END { print sum }' out)
[ "$cents" = 100001 ] || { echo "the shares add up to $cents cents"; exit 1; }
[ "$(grep -c '0.9 kg to 1.1 kg' out)" = 1000 ] || { echo "not every item was picked out"; exit 1; }

parcel '"category": "tea", "weighed": "1 kg"' 1000 | expect 0 'Amount due: 3100.00 EUR'
parcel '"category": "toys", "weight": "1 kg"' 1000 | expect 4 'HELD FOR REVIEW'

# This leaves 17,000 cents of postage in doubt, which is near the most that's searched for so many
# items. The duty is 1,100.00 on value, less up to 8.99 that's rounded down, and 1,920.00 to 2,080.00
# on weight.
parcel '"category": "tea", "weight": "0.96 to 1.04 kg"' 1000 | expect 3 'at least 3011.01, and at most 3180.00.'

# These are the most items that are searched at any size of postage. The duty is 10% of the postage
# and the goods, less up to 0.20 that's rounded down, and 36.00 to 44.00 on weight.
parcel '"category": "tea", "weight": "1 kg"' 20 9000000000000 |
  expect 3 'at least 900000000055.80, and at most 900000000064.00.'

# A slip is found even in the last of many items.
weighed='"category": "tea", "weight": "1 kg", "weighed": "1 kg"'
parcel "$weighed" 50000 | sed '$s/: 10,/: 10.000,/' | expect 2 'item 50000: the point in 10.000 EUR'
parcel "$weighed" 50000 | sed '$s/1 kg"}/1 g"}/' | expect 2 'item 50000: "Tea" weighed 1 g'

echo '{' | expect 2 'in the parcel: must be JSON'

# A worksheet that couldn't be written mustn't exit as if its amount were final.
if [ -w /dev/full ]; then
  code=0
  parcel '"category": "tea", "weighed": "1 kg"' 2 | "$PROGRAM" rules.json - > /dev/full 2> out || code=$?
  [ "$code" = 1 ] || { echo "expected exit code 1 for lost output, but got $code"; exit 1; }
  grep -qF 'the worksheet was lost' out
fi

# These rules add preferences and a surcharge. The duty is 5% of the postage and the goods, less
# what's rounded down, and 2.70 to 3.30 on each item's weight.
general=$(sed '$d' rules.json)
cat > rules.json <<END
$general,
  "countries": ["LK"],
  "preferences": [
    {"name": "Near", "origins": ["LK"], "tariff": [{"category": "tea", "percent": 5}]},
    {"name": "Far", "origins": ["LK"], "tariff": [{"category": "tea", "percent": 8}]}
  ],
  "surcharges": [{"name": "Extra", "origins": ["LK"], "tariff": [{"category": "tea", "per_kg": 3}]}]
}
END

proved='"category": "tea", "weight": "1 kg", "origin": "LK", "origin_proved": true'
parcel "$proved" 5000 | expect 3 'Provisional amount: 17550.00 EUR'
parcel "$proved" 20 9000000000000 | expect 3 'at least 450000000063.80, and at most 450000000076.00.'

# These items come to 3,550.00 as stated, and to about 3,850.00 at their heaviest.
by_origin=$(sed '$d' rules.json)
echo "$by_origin"', "least_to_collect": 3600}' > rules.json
parcel "$proved" 1000 | expect 3 'Provisional amount: 0.00 EUR'
echo "$by_origin"', "least_to_collect": 4000}' > rules.json
parcel "$proved" 1000 | expect 0 'Amount due: 0.00 EUR'
