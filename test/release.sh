#!/bin/sh
# Releases a program for each way of calling the library. A caller proves again the claims that its
# calls reach, and may miss a proof that's found in this project.
set -eu
. "$(dirname "$0")/callers.sh"

# Releases the program on standard input in a fresh project named $1, and expects it to print $2.
expect_release() {
  new_caller "$1"
  stet prove
  stet release
  out/main > printed
  echo "$2" | diff - printed
}

# This is README.md's example.
sed -n '/^```stet$/,/^```$/p' "$library/README.md" | grep -v '^```' | expect_release quoting "day 21"

advising_program <<'END' | expect_release advising "day 21, 131.33"
  advice = look_ahead(account, change, Ahead { months: [30, 30], gifts }).advice
  if advice.choice is :switch_on(day) { Console.print("day {day}, {advice.total}") }
END

# This one makes both calls on input that it reads, so nothing is known of their arguments.
expect_release reading "day 10, 131.33" <<END
import carrier/allowance { Account, Ahead, Change, look_ahead, quote }
import json { Json }

data Request is Json { account: Account, change: Change, ahead: Ahead }

fn main() {
  request = json.decode<Request>(\`$(tr -d ' \n' < "$library/examples/ahead.json")\`)
  answer = quote(request.account, request.change)
  outlook = look_ahead(request.account, request.change, request.ahead)
  Console.print("day {answer.cheapest.day}, {outlook.advice.total}")
}
END
