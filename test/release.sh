#!/bin/sh
# Adds the library to a fresh project as README.md says, and releases README.md's example for Ann.
set -eu

library=$(cd "$(dirname "$0")/.." && pwd)
work=$(mktemp -d)
trap 'rm -rf "$work"' EXIT
cd "$work"

stet new till tool empty
cd till
stet add "$library" carrier/allowance

cat > src/main.stet <<'END'
import carrier/allowance { Account, Change, Member, Plan, quote }

fn main() {
  large = Plan { mb: 3_000, fee: 30, excess_per_gb: 10 }
  small = Plan { mb: 600, fee: 15, excess_per_gb: 10 }
  ann = Member { plan: large, usage: [1_500, 500], expected_daily_mb: 0 }
  account = Account { days: 30, today: 2, members: Map.of_pairs([("Ann", ann)]) }

  answer = quote(account, Change { member: "Ann", plan: small, day: 3 })
  Console.print("day {answer.cheapest.day}")
}
END

stet prove
stet release
out/main > printed
echo "day 21" | diff - printed
