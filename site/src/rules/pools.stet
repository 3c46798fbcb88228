// One sponsor's money, and the share of it that each gift holds.
import ./day { Minute }
import ./gifts { Gift }
import ./money { Cents }
import ./offers { Offer }

// `shares` has one entry for every gift in the ledger, in the same order.
pub type Pool {
  pub readonly offer: Offer,
  pub readonly shares: List<Cents> = [],
  pub readonly used: Cents = 0,
}
  claim @used == @shares.sum()
  // The sponsor's cap is never exceeded, even by money that's only held for a pending payment.
  claim @used <= @offer.cap

pub fn Pool.new(take offer: Offer) -> Pool { Pool { offer } }

pub fn Pool.left(self) -> Cents { @offer.cap - @used }

// Gives the newest gift what it's due, or else all that's left.
pub fn Pool.add(edit self, gift: Gift) {
  claim @shares == old @shares + [min(@offer.due(gift), old @left())]
  claim @offer == old @offer

  share = min(@offer.due(gift), @left())
  @shares.push(share)
  @used += share
}

// Takes back one gift's share, and returns what that was.
pub fn Pool.release(edit self, id: Size) -> Cents {
  require id < @shares.size
  claim result == old @shares[id] and @used == old @used - result
  claim @shares.size == old @shares.size and @offer == old @offer
  claim every i in 0..@shares.size {
    @shares[i] == if i == id { 0 } else { old @shares[i] }
  }

  share = @shares[id]
  @shares[id] = 0
  @used -= share
  share
}

// Gives what's left to the gifts that the cap cut short, oldest first. Returns how much they took.
pub fn Pool.top_up(edit self, gifts: [Gift]) -> Cents {
  proved require @is_justified_by(gifts) and @is_in_order(gifts)
  claim @is_justified_by(gifts) and @is_in_order(gifts) and @withholds_nothing(gifts)
  claim @used == old @used + result and @offer == old @offer
  claim every i in 0..gifts.size { @shares[i] >= old @shares[i] }
  claim if every i in 0..gifts.size { old @shares[i] == @offer.due(gifts[i]) } { result == 0 }

  used_before = @used
  for id, gift in gifts {
    invariant @offer == old @offer and @is_justified_by(gifts) and @is_in_order(gifts)
    invariant every i in 0..id { @used == @offer.cap or @shares[i] == @offer.due(gifts[i]) }

    extra = min(@offer.due(gift) - @shares[id], @offer.cap - @used)
    @shares[id] += extra
    @used += extra
  }

  @used - used_before
}

pub fn Pool.close_later(edit self, closes: Minute) {
  require closes >= @offer.closes

  @offer.closes = closes
}

// No gift holds more than the offer's terms give it.
pub spec fn Pool.is_justified_by(self, gifts: [Gift]) -> Bool {
  @shares.size == gifts.size and every i in 0..gifts.size { @shares[i] <= @offer.due(gifts[i]) }
}

// If a gift is cut short, no later gift has any of the money.
pub spec fn Pool.is_in_order(self, gifts: [Gift]) -> Bool {
  @shares.size == gifts.size and every later in 0..gifts.size {
    every i in 0..later { @shares[later] == 0 or @shares[i] == @offer.due(gifts[i]) }
  }
}

// A gift is only cut short when the money has run out.
pub spec fn Pool.withholds_nothing(self, gifts: [Gift]) -> Bool {
  @shares.size == gifts.size
    and every i in 0..gifts.size { @used == @offer.cap or @shares[i] == @offer.due(gifts[i]) }
}
