// Why what's gone from the spare lots is just what they've backed of a gift.
import ../spares { Lot, Shortfall, gone_mb }

pub proof fn lots_lose_their_shares(shortfall: Shortfall, lots: [Lot], count: Int) {
  require 0 <= count <= lots.size
  decreases count
  claim every done in 0..count + 1 {
    gone_mb(lots, shortfall.leaves(lots), done) == shortfall.backed_mb(lots, done)
      and shortfall.backed_mb(lots, done) <= shortfall.backed_mb(lots, count)
  }

  if count > 0 { lots_lose_their_shares(shortfall, lots, count - 1) }
}
