#!/bin/sh
# Runs the built program, $PROGRAM, on a small book and on four large ones.
set -eu

# A library's scripts start in the project's own folder.
scratch=$(mktemp -d)
trap 'rm -rf "$scratch"' EXIT
cd "$scratch"

cat > small.json <<'END'
{"projects": ["Wetlands"],
 "sponsors": [{"name": "Kea Bank", "cap": 100, "pledges": [{"covers": {"projects": ["Wetlands"]}}]}],
 "gifts": [{"id": "G1", "donor": "Aroha", "date": "2027-03-01", "project": "Wetlands", "amount": 80}],
 "spending": [{"date": "2027-03-02", "project": "Wetlands", "amount": 150}],
 "changes": [{"date": "2027-03-03", "gift": "G1", "reduce_to": 50}]}
END
"$PROGRAM" small.json > out
grep -qxF '  Wetlands loses $60.00, and is now overspent by $50.00' out
grep -qxF '  Refund $30.00 to Kea Bank' out

code=0
echo '{}' | "$PROGRAM" - > out 2> err || code=$?
test "$code" = 1
test ! -s out

# A report that can't be written exits with 3.
if test -w /dev/full; then
  code=0
  "$PROGRAM" small.json > /dev/full 2> err || code=$?
  test "$code" = 3
  grep -qF 'unwind: the output is incomplete' err
fi

# items FROM TO FIELDS prints a JSON object for each number from FROM up to but not including TO,
# with commas between them. In FIELDS, <n> is that number, and <n%5> is its remainder by five.
items() {
  FIELDS=$3 awk -v from="$1" -v to="$2" 'BEGIN {
    # The text is split once, since some awks take minutes to gsub this many different numbers.
    count = split(ENVIRON["FIELDS"], parts, /[<>]/)
    for (n = from; n < to; n++) {
      value["n"] = n
      value["n%5"] = n % 5
      printf "%s{", (n > from ? "," : "")
      for (i = 1; i <= count; i++) printf "%s", (i % 2 ? parts[i] : value[parts[i]])
      print "}"
    }
  }'
}

# wetlands_gifts FROM TO DATE AMOUNT prints gifts to the wetlands, each from a donor of its own.
wetlands_gifts() {
  items "$1" "$2" '"id": "G<n>", "donor": "D<n>", "project": "Wetlands",
    "date": "'"$3"'", "amount": '"$4"
}

# There are 200,000 gifts of $10 to the wetlands, and five sponsors that each match the first half.
# The first 20,000 are then redirected, so their matches pass on to the next 20,000 in the queue.
cat > large.json <<END
{"projects": ["Wetlands", "Seabirds"],
 "sponsors": [$(items 0 5 '"name": "S<n>", "cap": 1000000,
   "pledges": [{"covers": {"projects": ["Wetlands"]}}]')],
 "gifts": [$(wetlands_gifts 0 200000 2027-03-01 10)],
 "changes": [$(items 0 20000 '"date": "2027-03-02", "gift": "G<n>", "redirect_to": "Seabirds"')]}
END
"$PROGRAM" large.json > out
grep -qxF '  Wetlands loses $200,000.00' out
grep -qxF '  Seabirds gains $200,000.00' out
test "$(grep -c 'Refund\| pays ' out)" = 0
"$PROGRAM" large.json --sources > out
test "$(grep -c 'match for' out)" = 500000
test "$(grep -c 'match for G119999 ' out)" = 5
test "$(grep -c 'match for G120000 ' out)" = 0

# There are 100,000 gifts of $10, and five invoiced sponsors that match them all. Each pays for the
# first half, in 2,000 payments. The first 10,000 gifts are then refunded, so that their money
# passes on to the next 10,000 unpaid matches.
cat > invoiced.json <<END
{"projects": ["Wetlands"],
 "sponsors": [$(items 0 5 '"name": "S<n>", "cap": 1000000, "is_invoiced": true,
   "pledges": [{"covers": {"projects": ["Wetlands"]}}]')],
 "gifts": [$(wetlands_gifts 0 100000 2027-03-01 10)],
 "payments": [$(items 0 10000 '"date": "2027-03-02", "sponsor": "S<n%5>", "amount": 250')],
 "changes": [$(items 0 10000 '"date": "2027-03-03", "gift": "G<n>", "reduce_to": 0')]}
END
"$PROGRAM" invoiced.json > out
test "$(grep -c 'pays $10.00 less, and owes' out)" = 50000
grep -qxF 'S4       $900,000.00  $500,000.00  $400,000.00   $0.00' out
grep -qxF 'Wetlands  $2,000,000.00  $3,400,000.00' out
"$PROGRAM" invoiced.json --sources > out
test "$(grep -c 'awaited)$' out)" = 200000
grep -qxF '  $10.00  match for G59999 from S0' out
grep -qxF '  $10.00  match for G60000 from S0 ($10.00 awaited)' out
"$PROGRAM" invoiced.json --statement S0 > out
test "$(wc -l < out)" -eq 112002
test "$(tail -n 1 out)" = 'S0 owes $400,000.00'

# Five invoiced sponsors pay half their caps ahead, and keep all of it, as 100,000 gifts of $10.
# Each offers to match them. The last gift meets the target, until the first 10,000 are redirected.
kept_book() {
  cap=$1
  cat <<END
{"projects": ["Wetlands", "Seabirds"],
 "appeals": [{"name": "Spring", "target": 1000000, "covers": {"projects": ["Wetlands"]}}],
 "sponsors": [$(items 0 5 '"name": "S<n>", "cap": '"$cap"', "is_invoiced": true,
   "bonuses": [{"appeal": "Spring", "project": "Wetlands", "amount": 500}],
   "pledges": [{"covers": {"projects": ["Wetlands", "Seabirds"]}}]')],
 "payments": [$(items 0 5 '"date": "2027-03-01", "sponsor": "S<n>", "amount": 200000')],
 "refunds": [$(items 0 100000 '"date": "2027-03-02", "sponsor": "S<n%5>", "amount": 10,
   "keep_for": "Wetlands", "gift": "K<n>"')],
 "changes": [$(items 0 10000 '"date": "2027-03-03", "gift": "K<n>", "redirect_to": "Seabirds"')]}
END
}

kept_book 400000 > kept.json
"$PROGRAM" kept.json > out
test "$(grep -c 'pays $500.00 less, and is settled' out)" = 5
grep -qxF '  Wetlands gains $900,000.00' out
grep -qxF '  Seabirds gains $100,000.00' out
"$PROGRAM" kept.json --sources > out
test "$(grep -c 'gift K' out)" = 100000
test "$(grep -c 'match for' out)" = 0
"$PROGRAM" kept.json --statement S0 > out
test "$(grep -c 'kept as gift' out)" = 20000
test "$(tail -n 1 out)" = 'S0 is settled'

# If that was their whole caps, nothing is left of the bonuses.
kept_book 200000 | "$PROGRAM" - > out
test "$(grep -c 'falls below' out)" = 1
test "$(grep -c 'bonus for\| pays ' out)" = 0

# Five sponsors that aren't invoiced match 10,000 gifts of $10, which are all refunded. Then come
# 100,000 gifts of $2, of which the first half take up that money, and the rest take new money.
cat > refunded.json <<END
{"projects": ["Wetlands"],
 "sponsors": [$(items 0 5 '"name": "S<n>", "cap": 1000000,
   "pledges": [{"covers": {"projects": ["Wetlands"]}}]')],
 "gifts": [$(wetlands_gifts 0 10000 2027-03-01 10), $(wetlands_gifts 10000 110000 2027-03-03 2)],
 "changes": [$(items 0 10000 '"date": "2027-03-02", "gift": "G<n>", "reduce_to": 0')]}
END
"$PROGRAM" refunded.json > out
test "$(grep -cF 'Refund $10.00 to S' out)" = 50000
test "$(grep -cF 'Collect $2.00 again from S' out)" = 250000
test "$(grep -c ' gives ' out)" = 50000
grep -qxF '2027-03-03: D59999 gives $2.00 to Wetlands, as gift G59999' out
