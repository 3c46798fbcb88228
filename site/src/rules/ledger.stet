// Every gift of the day, and the matching money that each one holds. Other files can only read it,
// so the claims on Ledger hold whatever the page does.
import ./day { Minute }
import ./gifts { Gift }
import ./money { Cents }
import ./offers { Offer, qualifies }
import ./pools { Pool }

// A gift's id is its position in `gifts`, and an offer's is its position in `pools`.
pub type Ledger { pub readonly gifts: List<Gift> = [], pub readonly pools: List<Pool> }
  claim every pool in @pools {
    pool.is_justified_by(@gifts) and pool.is_in_order(@gifts) and pool.withholds_nothing(@gifts)
  }
  // Nothing about an offer ever changes but its closing time.
  claim every method {
    @pools.size == old @pools.size
      and every i in 0..@pools.size { is_same_deal(old @pools[i].offer, @pools[i].offer) }
  }
  // No gift is ever dropped or rewritten, and one that has failed never counts again.
  claim every method {
    @gifts.size >= old @gifts.size
      and every id in 0..old @gifts.size { is_same_gift(old @gifts[id], @gifts[id]) }
  }

spec fn is_same_gift(was: Gift, now: Gift) -> Bool {
  now == Gift { ..was, status: now.status } and (was.status != :failed or now.status == :failed)
}

pub spec fn is_same_deal(was: Offer, now: Offer) -> Bool {
  now.sponsor == was.sponsor
    and now.cap == was.cap
    and now.terms == was.terms
    and now.opens == was.opens
    and now.closes >= was.closes
}

// The offers as they stand, with any extensions.
pub spec fn Ledger.offers(self) -> [Offer] { @pools.map(pool => pool.offer) }

// What one offer got back from a failed gift, and how much of that went straight to other gifts.
pub data Release { cents: Cents, passed_on: Cents }

pub fn Ledger.new(offered: [Offer]) -> Ledger {
  claim result.gifts.is_empty() and result.offers() == offered

  Ledger { pools: offered.map(offer => Pool(offer)) }
}

// Records a gift, matches it from every offer that it qualifies for, and returns its id.
pub fn Ledger.receive(edit self, gift: Gift) -> ignorable Size {
  claim @gifts == old @gifts + [gift] and result == old @gifts.size
  claim @offers() == old @offers()
  claim every i in 0..@pools.size { @pools[i].shares[..result] == old @pools[i].shares }

  for edit pool in @pools { pool.add(gift) }
  @gifts.push(gift)
  @gifts.size - 1
}

// A payment that has already failed stays failed.
pub fn Ledger.confirm(edit self, id: Size) {
  require id < @gifts.size
  claim @pools == old @pools and @gifts.size == old @gifts.size
  spec was = old @gifts[id]
  claim @gifts[id] == if was.status == :failed { was } else { Gift { ..was, status: :confirmed } }
  claim every other in 0..@gifts.size { other == id or @gifts[other] == old @gifts[other] }

  if @gifts[id].status == :pending { @gifts[id].status = :confirmed }
}

// Fails a payment, and returns what it released to each offer.
pub fn Ledger.fail_gift(edit self, id: Size) -> ignorable List<Release> {
  require id < @gifts.size
  claim @gifts.size == old @gifts.size and @gifts[id] == Gift { ..old @gifts[id], status: :failed }
  claim every other in 0..@gifts.size { other == id or @gifts[other] == old @gifts[other] }
  claim result.size == @pools.size == old @pools.size
  claim every i in 0..@pools.size { is_unwound(old @pools[i], @pools[i], id, result[i]) }

  @gifts[id].status = :failed
  var releases = List<Release>()
  for edit pool in @pools {
    // Only a full pool has gifts that it cut short, so the others needn't go through the day's.
    was_full = pool.left() == 0
    cents = pool.release(id)
    passed_on = if was_full and cents > 0 { pool.top_up(@gifts) } else { 0 }
    releases.push(Release { cents, passed_on })
  }

  releases
}

// The gift released exactly what it held, no more than that was passed on, and no other gift lost
// a cent.
pub spec fn is_unwound(was: Pool, now: Pool, id: Size, release: Release) -> Bool {
  id < was.shares.size == now.shares.size
    and now.offer == was.offer
    and release.cents == was.shares[id]
    and now.shares[id] == 0
    and release.passed_on <= release.cents
    and now.used == was.used - release.cents + release.passed_on
    and every other in 0..was.shares.size { other == id or now.shares[other] >= was.shares[other] }
}

// Moves an offer's closing time later. Returns false if a gift has come since it closed, because
// that gift was made when there was no match to promise.
pub fn Ledger.extend(edit self, offer: Size, closes: Minute) -> Bool {
  require offer < @pools.size
  spec was = old @pools[offer].offer
  claim result == (closes > was.closes and every gift in @gifts { gift.minute < was.closes })
  claim if result { @pools[offer].offer.closes == closes } else { identical(self, old self) }
  claim every other in 0..@pools.size { other == offer or @pools[other] == old @pools[other] }
  claim @gifts == old @gifts and @pools[offer].shares == old @pools[offer].shares

  closed = @pools[offer].offer.closes
  if closes <= closed or @gifts.any(gift => gift.minute >= closed) { return false }
  @pools[offer].close_later(closes)
  true
}

// The harms that the brief rules out, stated from the gifts' side, for any ledger that can exist.
pub proof fn no_sponsor_is_overcharged(ledger: Ledger) {
  claim every pool in ledger.pools { pool.shares.sum() <= pool.offer.cap }
  claim every pool in ledger.pools {
    every id in 0..ledger.gifts.size {
      if pool.shares[id] > 0 {
        qualifies(ledger.gifts[id], pool.offer) and ledger.gifts[id].status != :failed
      }
    }
  }
}
