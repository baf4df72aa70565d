#!/bin/sh
# Releases a program for each way of calling the library. A caller proves again the claims that its
# calls reach, and may miss a proof that's found in this project.
set -eu

library=$(cd "$(dirname "$0")/.." && pwd)
work=$(mktemp -d)
trap 'rm -rf "$work"' EXIT

# Puts the program on standard input in a fresh project named $1, adds the library as README.md
# says, and expects the release to print $2.
expect_release() {
  cd "$work"
  cat > program
  stet new "$1" tool empty
  cd "$1"
  stet add "$library" carrier/allowance
  mv ../program src/main.stet
  stet prove
  stet release
  out/main > printed
  echo "$2" | diff - printed
}

# This is README.md's example.
expect_release quoting "day 21" <<'END'
import carrier/allowance { Account, Change, Member, Plan, quote }

fn main() {
  large = Plan { mb: 3_000, fee: 30, excess_per_gb: 10 }
  small = Plan { mb: 600, fee: 15, excess_per_gb: 10 }
  ann = Member { plan: large, usage: [1_500, 500], expected_daily_mb: 0 }
  account = Account { days: 30, today: 2, members: Map.of_pairs([("Ann", ann)]) }

  answer = quote(account, Change { member: "Ann", plan: small, day: 3 })
  Console.print("day {answer.cheapest.day}")
}
END

# This is the family in examples/ahead.json.
expect_release advising "day 21, 131.33" <<'END'
import carrier/allowance { Account, Ahead, Change, Member, Plan, RegularGift, look_ahead }

fn main() {
  ann = Member { plan: Plan { mb: 9_000, fee: 40, excess_per_gb: 10 }, usage: List.filled(10, 100) }
  ben = Member { ..ann, plan: Plan { mb: 1_000, fee: 10, excess_per_gb: 10 } }
  account = Account { days: 30, today: 10, members: Map.of_pairs([("Ann", ann), ("Ben", ben)]) }
  change = Change { member: "Ann", plan: Plan { mb: 3_000, fee: 20, excess_per_gb: 10 }, day: 10 }
  gifts = [RegularGift { day: 15, from: "Ann", to: "Ben", mb: 2_000 }]

  advice = look_ahead(account, change, Ahead { months: [30, 30], gifts }).advice
  if advice.choice is :switch_on(day) { Console.print("day {day}, {advice.total}") }
}
END

# This one makes both calls on input that it reads, so nothing is known of their arguments.
expect_release reading "day 10, 131.33" <<END
import carrier/allowance { Account, Ahead, Change, look_ahead, quote }
import json { Json }

data Request is Json { account: Account, change: Change, ahead: Ahead }

fn main() {
  request = json.decode<Request>(\`$(tr -d ' \n' < "$library/examples/ahead.json")\`)
  answer = quote(request.account, request.change)
  outlook = look_ahead(request.account, request.change, request.ahead)
  Console.print("day {answer.cheapest.day}, {outlook.advice.total}")
}
END
