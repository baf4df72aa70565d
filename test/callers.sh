# What library.sh and release.sh share. It has no #! line, so it isn't run as a test.

library=$(cd "$(dirname "$0")/.." && pwd)
work=$(mktemp -d)
trap 'rm -rf "$work"' EXIT

# Makes a fresh project named $1 whose program is on standard input, adds the library as README.md
# says, and goes into it.
new_caller() {
  cd "$work"
  cat > program
  stet new "$1" tool empty
  cd "$1"
  stet add "$library" carrier/allowance
  mv ../program src/main.stet
}

# Prints a program that sets up the family in examples/ahead.json, and then has the lines that are
# on standard input.
advising_program() {
  cat <<END
import carrier/allowance { Account, Ahead, Change, Member, Plan, RegularGift, look_ahead }

fn main() {
  ann = Member { plan: Plan { mb: 9_000, fee: 40, excess_per_gb: 10 }, usage: List.filled(10, 100) }
  ben = Member { ..ann, plan: Plan { mb: 1_000, fee: 10, excess_per_gb: 10 } }
  account = Account { days: 30, today: 10, members: Map.of_pairs([("Ann", ann), ("Ben", ben)]) }
  change = Change { member: "Ann", plan: Plan { mb: 3_000, fee: 20, excess_per_gb: 10 }, day: 10 }
  gifts = [RegularGift { day: 15, from: "Ann", to: "Ben", mb: 2_000 }]

$(cat)
}
END
}
