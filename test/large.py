#!/usr/bin/env python3
"""Plans a large client with the built program, and checks the payments that it prints."""
import csv
import io
import os
import random
import subprocess
import sys
from collections import Counter
from datetime import date, timedelta
from decimal import Decimal

BILLS = int(sys.argv[1]) if len(sys.argv) > 1 else 2000
SUPPLIERS = int(sys.argv[2]) if len(sys.argv) > 2 else BILLS // 10
WEEKS = int(sys.argv[3]) if len(sys.argv) > 3 else 13
START = date(2027, 1, 8)
CASH, CUSHION = 300 * BILLS, 50 * BILLS
rng = random.Random(1)


def day(number):
    return START + timedelta(number)


def write(name, header, rows):
    with open(f"client/{name}.csv", "w", newline="") as file:
        csv.writer(file).writerows([header.split()] + rows)


suppliers = [
    [f"S{at}", rng.choice([14, 30, 45]), rng.choice([0, 0, 1, 2]), 10, rng.choice([0, 25, 60]),
     rng.choice([0, 1, 1.5]), rng.choice(["", 600 * BILLS // SUPPLIERS]), rng.choice(["", 45]),
     rng.randrange(300), rng.random() < 0.15, rng.random() < 0.4]
    for at in range(SUPPLIERS)
]
bills = [
    [rng.choice(suppliers)[0], at, day(rng.randrange(-50, 40)), "",
     Decimal(int(rng.lognormvariate(11, 1))) / 100, rng.random() < 0.03]
    for at in range(BILLS)
]
receipts = [["Sales", day(7 * week + 3), 120 * BILLS] for week in range(WEEKS + 1)]
payrolls = [["Wages", day(7 * week + 6), 160 * BILLS, True] for week in range(0, WEEKS + 1, 2)]

os.makedirs("client", exist_ok=True)
write("suppliers", "name net_days discount_percent discount_days late_fee monthly_interest_percent "
      "credit_limit stop_after_days stop_cost essential accepts_partial", suppliers)
write("bills", "supplier invoice issued due amount disputed", bills)
write("receipts", "name date amount", receipts)
write("obligations", "name date amount payroll", payrolls)

options = f"client --start {START} --cash {CASH} --cushion {CUSHION} --weeks {WEEKS} --csv payments"


def plan():
    run = subprocess.run([os.environ["PROGRAM"]] + options.split(), capture_output=True, text=True)
    assert run.returncode == 0, run.stderr
    rows = list(csv.DictReader(io.StringIO(run.stdout)))
    assert len(rows) > BILLS // 4
    return rows, run.stderr.splitlines()


payments, _ = plan()
changes = Counter()
for _, when, amount in receipts:
    changes[when] += amount
for _, when, amount, _ in payrolls:
    changes[when] -= amount

accepts_partial = {supplier[0]: supplier[-1] for supplier in suppliers}
owed = [bill[4] for bill in bills]
for payment in payments:
    at, amount = int(payment["invoice"]), Decimal(payment["amount"])
    changes[date.fromisoformat(payment["date"])] -= amount
    owed[at] -= amount + Decimal(payment["discount"])
    assert not bills[at][5], payment
    assert owed[at] == Decimal(payment["still_owed"]) >= 0, payment
    assert owed[at] == 0 or accepts_partial[payment["supplier"]], payment

first_optional = min(payment["date"] for payment in payments if payment["uses_cushion"] == "false")
balance = CASH
for when in sorted(changes):
    balance += changes[when]
    assert balance >= (CUSHION if str(when) >= first_optional else 0), (when, balance)

# Now every receipt may be ten days late and a tenth short.
doubtful = [row + [row[1] + timedelta(10), row[2] * 9 // 10] for row in receipts]
write("receipts", "name date amount latest at_least", doubtful)
payments, _ = plan()
for today in [day(7 * week) for week in range(WEEKS)]:
    made = [payment for payment in payments if payment["date"] <= str(today)]
    if not made:
        continue

    changes = Counter({today: -sum(Decimal(payment["amount"]) for payment in made)})
    for _, when, amount, latest, at_least in doubtful:
        changes.update({when: amount} if when < today else {latest: at_least})
    for _, when, amount, _ in payrolls:
        changes[when] -= amount

    floor = CUSHION if any(payment["uses_cushion"] == "false" for payment in made) else 0
    balance = CASH
    for when in sorted(changes):
        balance += changes[when]
        assert when < today or balance >= floor, (today, when, balance)

# Now half of the bills are promised, and just those that aren't paid in time get a warning.
promises = [max(bill[2], day(rng.randrange(-7, 7 * WEEKS + 7))) if rng.random() < 0.5 else ""
            for bill in bills]
write("bills", "supplier invoice issued due amount disputed promised",
      [bill + [promised] for bill, promised in zip(bills, promises)])
payments, warnings = plan()
owed = [bill[4] for bill in bills]
for payment in payments:
    at = int(payment["invoice"])
    assert not bills[at][5], payment
    if payment["date"] <= str(promises[at]):
        owed[at] -= Decimal(payment["amount"]) + Decimal(payment["discount"])

broken = [f"warning: {bills[at][0]} {at} was promised by {promised}, and isn't paid by then."
          for at, promised in enumerate(promises)
          if promised and promised < day(7 * WEEKS) and owed[at] > 0]
assert [line for line in warnings if "was promised" in line] == broken
assert 0 < len(broken) < BILLS // 4, len(broken)
