#!/bin/sh
# Runs the built program, $PROGRAM, on a small book and on a large one.
set -eu

# A library's scripts start in the project's own folder.
scratch=$(mktemp -d)
trap 'rm -rf "$scratch"' EXIT
cd "$scratch"

cat > small.json <<'END'
{"projects": ["Wetlands"],
 "sponsors": [{"name": "Kea Bank", "cap": 100, "pledges": [{"covers": {"projects": ["Wetlands"]}}]}],
 "gifts": [{"id": "G1", "donor": "Aroha", "date": "2027-03-01", "project": "Wetlands", "amount": 80}],
 "spending": [{"date": "2027-03-02", "project": "Wetlands", "amount": 150}],
 "changes": [{"date": "2027-03-03", "gift": "G1", "reduce_to": 50}]}
END
"$PROGRAM" small.json > out
grep -qxF '  Wetlands loses $60.00, and is now overspent by $50.00' out
grep -qxF '  Refund $30.00 to Kea Bank' out

code=0
echo '{}' | "$PROGRAM" - > out 2> err || code=$?
test "$code" = 1
test ! -s out

# A report that can't be written exits with 3.
if test -w /dev/full; then
  code=0
  "$PROGRAM" small.json > /dev/full 2> err || code=$?
  test "$code" = 3
  grep -qF 'unwind: the output is incomplete' err
fi

# There are 200,000 gifts of $10 to the wetlands, and five sponsors that each match the first half.
# The first 20,000 are then redirected, so their matches pass on to the next 20,000 in the queue.
awk 'BEGIN {
  printf "{\"projects\": [\"Wetlands\", \"Seabirds\"], \"sponsors\": ["
  for (i = 0; i < 5; i++) {
    printf "%s{\"name\": \"S%d\", \"cap\": 1000000, ", i ? "," : "", i
    print "\"pledges\": [{\"covers\": {\"projects\": [\"Wetlands\"]}}]}"
  }
  printf "], \"gifts\": ["
  for (i = 0; i < 200000; i++) {
    printf "%s{\"id\": \"G%d\", \"donor\": \"D%d\", \"date\": \"2027-03-01\", ", i ? "," : "", i, i
    print "\"project\": \"Wetlands\", \"amount\": 10}"
  }
  printf "], \"changes\": ["
  for (i = 0; i < 20000; i++) {
    printf "%s{\"date\": \"2027-03-02\", \"gift\": \"G%d\", ", i ? "," : "", i
    print "\"redirect_to\": \"Seabirds\"}"
  }
  print "]}"
}' > large.json
"$PROGRAM" large.json > out
grep -qxF '  Wetlands loses $200,000.00' out
grep -qxF '  Seabirds gains $200,000.00' out
test "$(grep -c 'Refund\| pays ' out)" = 0
"$PROGRAM" large.json --sources > out
test "$(grep -c 'match for' out)" = 500000
test "$(grep -c 'match for G119999 ' out)" = 5
test "$(grep -c 'match for G120000 ' out)" = 0

# There are 100,000 gifts of $10, and five invoiced sponsors that match them all. Each pays for the
# first half, in 2,000 payments. The first 10,000 gifts are then refunded, so that their money
# passes on to the next 10,000 unpaid matches.
awk 'BEGIN {
  printf "{\"projects\": [\"Wetlands\"], \"sponsors\": ["
  for (i = 0; i < 5; i++) {
    printf "%s{\"name\": \"S%d\", \"cap\": 1000000, \"is_invoiced\": true, ", i ? "," : "", i
    print "\"pledges\": [{\"covers\": {\"projects\": [\"Wetlands\"]}}]}"
  }
  printf "], \"gifts\": ["
  for (i = 0; i < 100000; i++) {
    printf "%s{\"id\": \"G%d\", \"donor\": \"D%d\", \"date\": \"2027-03-01\", ", i ? "," : "", i, i
    print "\"project\": \"Wetlands\", \"amount\": 10}"
  }
  printf "], \"payments\": ["
  for (i = 0; i < 10000; i++) {
    printf "%s{\"date\": \"2027-03-02\", \"sponsor\": \"S%d\", ", i ? "," : "", i % 5
    print "\"amount\": 250}"
  }
  printf "], \"changes\": ["
  for (i = 0; i < 10000; i++) {
    printf "%s{\"date\": \"2027-03-03\", \"gift\": \"G%d\", \"reduce_to\": 0}\n", i ? "," : "", i
  }
  print "]}"
}' > invoiced.json
"$PROGRAM" invoiced.json > out
test "$(grep -c 'pays $10.00 less, and owes' out)" = 50000
grep -qxF 'S4       $900,000.00  $500,000.00  $400,000.00   $0.00' out
grep -qxF 'Wetlands  $2,000,000.00  $3,400,000.00' out
"$PROGRAM" invoiced.json --sources > out
test "$(grep -c 'awaited)$' out)" = 200000
grep -qxF '  $10.00  match for G59999 from S0' out
grep -qxF '  $10.00  match for G60000 from S0 ($10.00 awaited)' out
"$PROGRAM" invoiced.json --statement S0 > out
test "$(wc -l < out)" -eq 112002
test "$(tail -n 1 out)" = 'S0 owes $400,000.00'

# Five invoiced sponsors pay half their caps ahead, and keep all of it, as 100,000 gifts of $10.
# Each offers to match them. The last gift meets the target, until the first 10,000 are redirected.
awk 'BEGIN {
  printf "{\"projects\": [\"Wetlands\", \"Seabirds\"], \"appeals\": [{\"name\": \"Spring\", "
  printf "\"target\": 1000000, \"covers\": {\"projects\": [\"Wetlands\"]}}], \"sponsors\": ["
  for (i = 0; i < 5; i++) {
    printf "%s{\"name\": \"S%d\", \"cap\": 400000, \"is_invoiced\": true, ", i ? "," : "", i
    printf "\"bonuses\": [{\"appeal\": \"Spring\", \"project\": \"Wetlands\", \"amount\": 500}], "
    print "\"pledges\": [{\"covers\": {\"projects\": [\"Wetlands\", \"Seabirds\"]}}]}"
  }
  printf "], \"payments\": ["
  for (i = 0; i < 5; i++) {
    printf "%s{\"date\": \"2027-03-01\", \"sponsor\": \"S%d\", \"amount\": 200000}", i ? "," : "", i
  }
  printf "], \"refunds\": ["
  for (i = 0; i < 100000; i++) {
    printf "%s{\"date\": \"2027-03-02\", \"sponsor\": \"S%d\", ", i ? "," : "", i % 5
    printf "\"amount\": 10, \"keep_for\": \"Wetlands\", \"gift\": \"K%d\"}\n", i
  }
  printf "], \"changes\": ["
  for (i = 0; i < 10000; i++) {
    printf "%s{\"date\": \"2027-03-03\", \"gift\": \"K%d\", ", i ? "," : "", i
    print "\"redirect_to\": \"Seabirds\"}"
  }
  print "]}"
}' > kept.json
"$PROGRAM" kept.json > out
test "$(grep -c 'pays $500.00 less, and is settled' out)" = 5
grep -qxF '  Wetlands gains $900,000.00' out
grep -qxF '  Seabirds gains $100,000.00' out
"$PROGRAM" kept.json --sources > out
test "$(grep -c 'gift K' out)" = 100000
test "$(grep -c 'match for' out)" = 0
"$PROGRAM" kept.json --statement S0 > out
test "$(grep -c 'kept as gift' out)" = 20000
test "$(tail -n 1 out)" = 'S0 is settled'

# If that was their whole caps, nothing is left of the bonuses.
sed 's/"cap": 400000/"cap": 200000/' kept.json | "$PROGRAM" - > out
test "$(grep -c 'falls below' out)" = 1
test "$(grep -c 'bonus for\| pays ' out)" = 0

# Five sponsors that aren't invoiced match 10,000 gifts of $10, which are all refunded. Then come
# 100,000 gifts of $2, of which the first half take up that money, and the rest take new money.
awk 'BEGIN {
  printf "{\"projects\": [\"Wetlands\"], \"sponsors\": ["
  for (i = 0; i < 5; i++) {
    printf "%s{\"name\": \"S%d\", \"cap\": 1000000, ", i ? "," : "", i
    print "\"pledges\": [{\"covers\": {\"projects\": [\"Wetlands\"]}}]}"
  }
  printf "], \"gifts\": ["
  for (i = 0; i < 110000; i++) {
    printf "%s{\"id\": \"G%d\", \"donor\": \"D%d\", \"project\": \"Wetlands\", ", i ? "," : "", i, i
    printf "\"date\": \"2027-03-0%d\", \"amount\": %d}\n", i < 10000 ? 1 : 3, i < 10000 ? 10 : 2
  }
  printf "], \"changes\": ["
  for (i = 0; i < 10000; i++) {
    printf "%s{\"date\": \"2027-03-02\", \"gift\": \"G%d\", \"reduce_to\": 0}\n", i ? "," : "", i
  }
  print "]}"
}' > refunded.json
"$PROGRAM" refunded.json > out
test "$(grep -cF 'Refund $10.00 to S' out)" = 50000
test "$(grep -cF 'Collect $2.00 again from S' out)" = 250000
test "$(grep -c ' gives ' out)" = 50000
grep -qxF '2027-03-03: D59999 gives $2.00 to Wetlands, as gift G59999' out
