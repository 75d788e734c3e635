#!/bin/sh
# Adds the library to a new project, and runs the README's example there.
set -eu
project=$(cd "$(dirname "$0")/.." && pwd)

stet new caller tool empty
cd caller
stet add "$project" local/bills_to_pay
sed -n '/^```stet/,/^```$/p' "$project/README.md" | grep -v '^```' > src/main.stet
test "$(stet run src/main.stet)" = "2027-01-15: 980.00 takes the discount"
