#!/bin/sh
# Adds the library to another project, as a user would, and runs the example program there.
set -eu

library=$PWD
scratch=$(mktemp -d)
trap 'rm -rf "$scratch"' EXIT
cd "$scratch"

stet new user tool empty
cd user
stet add "$library" charity/matched_gifts
sed 's|^import matched_gifts|import charity/matched_gifts|' "$library/examples/what_if.stet" > src/main.stet
stet run > out
diff - out <<'END'
Wetlands: -$1,300.00
Seabirds: $800.00
Refund $500.00 to Kea Bank
END
