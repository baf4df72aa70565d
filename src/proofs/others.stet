// Why a change costs the other members nothing for the recorded days. All that it can do to one of
// them is to trim the gifts that they received, and never below what they spent. So each of their
// draws finds the same data as it did in the recorded month.
import ../books { Book }
import ../ledger { Allowance, Need, Source }
import ../runs { Run, opening_book, own_allowances }
import ../statements { Statement }
import ../units { Mb }
import ./grants

// The member's entries are those of the recorded month, and their own gifts are wholly backed.
pub proof fn is_unaffected(run: Run, name: Str, day: Int, next: Int) {
  require run.account.members.has(name) and run.has_point(day, next)
  require if run.change is some(change) { change.member != name }
  require Run.as_recorded(run.account).backs_every_gift()
  require Run.as_recorded(run.account).book(name, day, next).spends_at_most(run.spent)
  decreases (day, next)

  spec recorded = Run.as_recorded(run.account)
  claim is_trimmed(run.book(name, day, next), recorded.book(name, day, next), run.spent)
  claim every number, gift in run.account.gifts {
    if gift.from == name and run.is_made(number, day, next) { run.gift_draw(number).short_mb == 0 }
  }

  account = run.account
  if next > 0 {
    number = next - 1
    gift = account.gifts[number]
    before = recorded.book(name, day, number)
    if gift.day == day and gift.from == name {
      need = run.gift_need(number)
      draw_only_spends(before, need, gift.mb, run.spent)
      is_unaffected(run, name, day, number)
      draws_the_same(run.book(name, day, number), before, need, gift.mb, run.spent)
    } else {
      is_unaffected(run, name, day, number)
    }
  } else if day > 1 {
    before = recorded.book(name, day - 1, account.gifts.size)
    need = Need { purpose: :usage, day: day - 1, until: day - 1 }
    mb = account.members[name].usage[day - 2]
    draw_only_spends(before, need, mb, run.spent)
    is_unaffected(run, name, day - 1, account.gifts.size)
    draws_the_same(run.book(name, day - 1, account.gifts.size), before, need, mb, run.spent)
  }
}

// The books differ only in that `trimmed` may lack some of the unspent part of a gift.
pub spec fn is_trimmed(trimmed: Book, whole: Book, spent: [Mb]) -> Bool {
  trimmed.entries == whole.entries
    and trimmed.allowances.size == whole.allowances.size
    and every at, allowance in trimmed.allowances {
      was = whole.allowances[at]
      allowance == Allowance { ..was, mb: allowance.mb }
        and allowance.mb - trimmed.left[at] == was.mb - whole.left[at]
        and (allowance.mb == was.mb
          or (was.source is :gift(number)
            and spent.get(number) is some(mb)
            and mb <= allowance.mb <= was.mb))
    }
}

pub proof fn draw_only_spends(book: Book, need: Need, mb: Mb, spent: [Mb]) {
  require book.draw(need, mb).book.spends_at_most(spent)
  decreases mb
  claim book.spends_at_most(spent)

  if mb > 0 and book.first_among(need, book.allowances.size) is some(at) {
    part = min(mb, book.left[at])
    draw_only_spends(book.with_entry(need, at, part), need, mb - part, spent)
  }
}

proof fn draws_the_same(trimmed: Book, whole: Book, need: Need, mb: Mb, spent: [Mb]) {
  require is_trimmed(trimmed, whole, spent) and whole.draw(need, mb).book.spends_at_most(spent)
  decreases mb
  claim is_trimmed(trimmed.draw(need, mb).book, whole.draw(need, mb).book, spent)
  claim trimmed.draw(need, mb).short_mb == whole.draw(need, mb).short_mb

  if mb == 0 { return }
  size = whole.allowances.size
  if whole.first_among(need, size) is some(at) {
    part = min(mb, whole.left[at])
    draw_only_spends(whole.with_entry(need, at, part), need, mb - part, spent)

    // This part is spent, so it wasn't trimmed.
    prove min(mb, trimmed.left[at]) == part
    prove trimmed.first_among(need, size) == at
    draws_the_same(
      trimmed.with_entry(need, at, part),
      whole.with_entry(need, at, part),
      need,
      mb - part,
      spent,
    )
  }
}

proof fn has_same_totals(trimmed: Book, whole: Book, spent: [Mb], source: Source) {
  require is_trimmed(trimmed, whole, spent) and source is not :gift(_)
  claim trimmed.granted_mb(source) == whole.granted_mb(source)
  claim trimmed.left_mb(source) == whole.left_mb(source)
}

// So any statement of theirs is the recorded month's too.
pub proof fn has_recorded_statement(run: Run, name: Str, statement: Statement) {
  require run.has_statement(name, statement)
  require if run.change is some(change) { change.member != name }
  require Run.as_recorded(run.account).backs_every_gift()
  require Run.as_recorded(run.account).final_book(name).spends_at_most(run.spent)
  claim Run.as_recorded(run.account).has_statement(name, statement)

  is_unaffected(run, name, run.account.today + 1, 0)
  trimmed = run.final_book(name)
  whole = Run.as_recorded(run.account).final_book(name)
  has_same_totals(trimmed, whole, run.spent, :old_plan)
  has_same_totals(trimmed, whole, run.spent, :new_plan)
  has_same_totals(trimmed, whole, run.spent, :loan)
}
