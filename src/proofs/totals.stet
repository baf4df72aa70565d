// Why a family rolls over no more than its plans granted, however gifts moved the data about.
import ../books { Book, origin_of }
import ../ledger { Entry, Ledger, from_plan, from_rollover_or_loan }
import ../replays { Replay }
import ../statements { Statement }
import ../units { Day }

spec fn is_plan_at(book: Book, at: Int) -> Bool {
  book.allowances.get(at) is some(allowance) and origin_of(allowance.source) == from_plan
}

spec fn drawn_at(book: Book, entry: Entry, at: Int) -> Int {
  if entry.allowance is some(drawn) and drawn == at and is_plan_at(book, at) { entry.mb } else { 0 }
}

spec fn from_plans(book: Book, entry: Entry) -> Int {
  if entry.allowance is some(at) and is_plan_at(book, at) { entry.mb } else { 0 }
}

spec fn gone_at(book: Book, at: Int) -> Int {
  if is_plan_at(book, at) { book.allowances[at].mb - book.left[at] } else { 0 }
}

proof fn has_one_allowance(book: Book, entry: Entry, count: Int) {
  require count >= 0
  decreases count
  claim range_list(0, count).sum(at => drawn_at(book, entry, at))
    == if entry.allowance is some(at) and at < count { from_plans(book, entry) } else { 0 }

  if count > 0 { has_one_allowance(book, entry, count - 1) }
}

proof fn adds_up_what_is_gone(book: Book) {
  claim range_list(0, book.left.size).sum(at => gone_at(book, at))
    == book.granted_mb(:old_plan) + book.granted_mb(:new_plan) - book.plans_left_mb()
}

// What's left of the plans and what was given from them come out of what they granted.
pub proof fn gives_only_what_it_has(ledger: Ledger) {
  spec book = ledger.book()
  claim book.plans_left_mb() + book.drawn_for_gifts(from_plan)
    <= book.granted_mb(:old_plan) + book.granted_mb(:new_plan)

  places = range_list(0, book.left.size)
  prove every entry in book.entries {
    from_plans(book, entry) == places.sum(at => drawn_at(book, entry, at))
  } by {
    has_one_allowance(book, entry, book.left.size)
  }

  sum_by_rows_or_columns(
    book.entries,
    places,
    (entry, at) => drawn_at(book, entry, at),
    entry => from_plans(book, entry),
    at => gone_at(book, at),
  )
  adds_up_what_is_gone(book)
}

// The members' figures, each in the same order, add up to the family's.
pub proof fn members_add_up(statements: [Statement], ledgers: [Ledger], gift_mbs: [Int]) {
  require statements.size == ledgers.size and gift_mbs.size == ledgers.size
  require every at, statement in statements {
    book = ledgers[at].book()
    statement.rollover_mb == book.plans_left_mb() + gift_mbs[at]
      and statement.plan_mb == book.granted_mb(:old_plan) + book.granted_mb(:new_plan)
  }

  decreases statements.size

  spec left_mb = ledgers.sum(ledger => ledger.book().plans_left_mb())
  claim statements.sum(each => each.rollover_mb) == left_mb + gift_mbs.sum()
  claim left_mb + ledgers.sum(ledger => ledger.book().drawn_for_gifts(from_plan))
    <= statements.sum(each => each.plan_mb)

  if statements.size > 0 {
    gives_only_what_it_has(ledgers[0])
    members_add_up(statements[1..], ledgers[1..], gift_mbs[1..])
  }
}

// A total over the month's books is the same as one over its ledgers.
pub proof fn books_have_same_totals(month: Replay, days: Day) {
  spec ledgers = month.ledgers.values()
  spec books = ledgers.map(ledger => ledger.book())
  claim books.sum(book => book.held_mb(days)) == ledgers.sum(ledger => ledger.book().held_mb(days))
  claim books.sum(book => book.drawn_for_gifts(from_rollover_or_loan))
    == month.drawn_for_gifts(from_rollover_or_loan)
  claim books.sum(book => book.plans_left_mb())
    == ledgers.sum(ledger => ledger.book().plans_left_mb())
}
