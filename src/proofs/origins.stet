// Why going through the gifts day by day counts what's unspent of each origin just once.
import ../accounts { Account }
import ../gift_rollovers { unspent_before }
import ../ledger { Origin }
import ../spending { Spent, own_unspent }

pub proof fn adds_one_gift(
  account: Account,
  spent: [Spent],
  day: Int,
  number: Int,
  origin: Origin,
) {
  require spent.size == account.gifts.size and 0 <= number < spent.size
  claim unspent_before(account, spent, day, number + 1, origin)
    == unspent_before(account, spent, day, number, origin)
      + if account.gifts[number].day == day { own_unspent(spent[number].parts, origin) } else { 0 }
}

pub proof fn ends_day(account: Account, spent: [Spent], day: Int, origin: Origin) {
  require spent.size == account.gifts.size
  claim unspent_before(account, spent, day, spent.size, origin)
    == unspent_before(account, spent, day + 1, 0, origin)
  claim unspent_before(account, spent, day + 1, 0, origin)
    <= spent.sum(each => own_unspent(each.parts, origin))
}
