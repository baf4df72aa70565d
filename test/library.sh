#!/bin/sh
# Adds the library to another project, which has to be able to ask for a quote, look ahead, and read
# a refusal.
set -eu
. "$(dirname "$0")/callers.sh"

# Runs the program on standard input in a fresh project named $1, and expects it to print the other
# arguments, a line each.
expect_run() {
  new_caller "$1"
  shift
  stet run src/main.stet > printed
  printf '%s\n' "$@" | diff - printed
}

expect_run quoting "day 19, 100 MB" "Bo isn't a member of the family" <<'END'
import carrier/allowance { Account, Change, Gift, Loan, Member, Plan, Rollover, quote }

fn main() {
  large = Plan { mb: 3_000, fee: 30, excess_per_gb: 10 }
  small = Plan { mb: 600, fee: 15, excess_per_gb: 10 }
  ann = Member {
    plan: large,
    usage: [1_500, 500],
    rollover: [Rollover { mb: 100 }],
    loans: [Loan { day: 1, mb: 200 }],
    expected_daily_mb: 0,
  }
  account = Account {
    days: 30,
    today: 2,
    members: Map.of_pairs([("Ann", ann), ("Ben", Member { plan: large, usage: [0, 100] })]),
    gifts: [Gift { day: 2, from: "Ann", to: "Ben", mb: 100 }],
  }

  answer = quote(account, Change { member: "Ann", plan: small, day: 3 })
  Console.print("day {answer.cheapest.day}, {answer.unbacked_gifts[0].backing.billed_mb} MB")
  _ = quote(account, Change { member: "Bo", plan: small, day: 3 }) catch e { Console.print("{e}") }
}
END

refusal="there must be 1 to 12 months ahead, but there are 0"
advising_program <<'END' | expect_run advising "day 21, 131.33" "1600 MB" "$refusal"
  outlook = look_ahead(account, change, Ahead { months: [30, 30], gifts })
  if outlook.advice.choice is :switch_on(day) { Console.print("day {day}, {outlook.advice.total}") }
  Console.print("{outlook.as_asked.short_gifts[0].given_mb} MB")
  _ = look_ahead(account, change, Ahead { months: [] }) catch e { Console.print("{e}") }
END
