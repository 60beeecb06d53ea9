#!/bin/sh
# Adds the library to a new project, as its users would, and has that project make a bill.
set -e
library=$(cd "$(dirname "$0")/.." && pwd)
work=$(mktemp -d)
trap 'rm -rf "$work"' EXIT
cd "$work"
stet new caller tool empty
cd caller
stet add "$library" firm/billable

cat > src/main.stet <<'END'
import firm/billable

fn main() {
  practice = billable.read_terms("Time zone: UTC\nClient: Acme\nRate: 300")
  timers = billable.read_timers("Date: 2027-01-04\n9 AM to 10 AM; Acme; Will; work; a", practice)
  Console.print(billable.read_aloud(billable.bill(practice, timers), practice.zone))
}
END

stet run src/main.stet > spoken
grep -x "The total is 300 dollars, for 1 hour." spoken
