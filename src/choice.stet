// Chooses among offers that compete for slots, so that no slot is used twice and the total gain is
// high. The best total is too hard to find in general, so this takes the best offers first, and
// then makes exchanges for as long as one helps.

pub type Gain = Int where 1 <= it <= 1_000_000

pub data Offer { slots: List<Size>, gain: Gain } where slots.size > 0

// `margin` is the least that's lost by an exchange that gives the slots to some other offer. It's
// none if no other offer wants them.
pub data Chosen { offer: Size, margin: Int? }

// Offers are named by their positions.
data Exchange { dropped: List<Size>, added: List<Size>, change: Int }

type Board {
  offers: [Offer],
  bidders: List<List<Size>>,  // For each slot, the offers that want it.
  owners: List<Size?>,
}

pub spec fn are_rivals(one: Offer, other: Offer) -> Bool {
  any slot in one.slots { other.slots.has(slot) }
}

pub spec fn have_no_rivals(chosen: [Chosen], offers: [Offer]) -> Bool {
  (every one in chosen { one.offer < offers.size }) and every j in 0..chosen.size {
    every i in 0..j {
      not are_rivals(offers[chosen[i].offer], offers[chosen[j].offer])
    }
  }
}

// An offer that owns a slot wants it, and owns all the others that it wants.
spec fn own_all_or_nothing(offers: [Offer], owners: [Size?]) -> Bool {
  every slot, owner in owners {
    if owner is some(id) {
      id < offers.size
        and offers[id].slots.has(slot)
        and every other in offers[id].slots { other < owners.size and owners[other] == owner }
    }
  }
}

// Returns the chosen offers, in their original order. Of two that are equal, the earlier wins. A
// margin up to `close` is looked for harder, along chains in which each offer displaces the next.
pub fn choose(offers: [Offer], slot_count: Size, close: Int = 0) -> List<Chosen> {
  claim have_no_rivals(result, offers)

  var board = Board.new(offers, slot_count)
  var best_first: List<Size> = List.filled_by(offers.size, offer => offer)
  best_first.sort_by_int(offer => -offers[offer].gain)
  for offer in best_first {
    invariant identical(board.offers, offers) and own_all_or_nothing(offers, board.owners)

    if offers[offer].slots.all(slot => board.owners[slot] is none) { board.set_owner(offer, offer) }
  }

  // Each exchange raises the total, which is a whole number, so this ends.
  loop {
    var newcomers = board.worth_bringing_in()
    if newcomers.is_empty() { break }
    newcomers.sort_by_int(offer => -offers[offer].gain)
    board.improve(newcomers)
  }

  board.chosen(close)
}

fn Board.new(offers: [Offer], slot_count: Size) -> Board {
  var bidders = List.filled(slot_count, List<Size>())
  for id, offer in offers {
    for slot in offer.slots { bidders[slot].push(id) }
  }

  Board { offers, bidders, owners: List.filled(slot_count, none) }
}

fn Board.is_chosen(self, offer: Size) -> Bool { @owners[@offers[offer].slots[0]] == offer }

fn Board.set_owner(edit self, offer: Size, owner: Size?) {
  claim identical(@offers, old @offers)
    and @owners.size == old @owners.size
    and offer < @offers.size
  claim every slot in @offers[offer].slots { slot < @owners.size }
  claim every slot, now in @owners {
    now == if @offers[offer].slots.has(slot) { owner } else { (old @owners)[slot] }
  }

  for slot in @offers[offer].slots { @owners[slot] = owner }
}

// Few are, and looking in the offers' own order reads memory far faster than going by gain.
fn Board.worth_bringing_in(self) -> List<Size> {
  var offers = List<Size>()
  for offer in 0..@offers.size {
    if not @is_chosen(offer) and @exchange_for(offer).change > 0 { offers.push(offer) }
  }

  offers
}

// Tries to bring in each offer.
fn Board.improve(edit self, order: [Size]) {
  proved require own_all_or_nothing(@offers, @owners)
  claim identical(@offers, old @offers) and own_all_or_nothing(@offers, @owners)

  for offer in order {
    if @is_chosen(offer) { continue }
    exchange = @exchange_for(offer)
    if exchange.change <= 0 { continue }

    @make(exchange)
  }
}

// What's dropped was chosen. What's added only wants slots that are free or freed, and no two want
// the same.
spec fn is_fair(exchange: Exchange, offers: [Offer], owners: [Size?]) -> Bool {
  are_chosen(exchange.dropped, offers, owners)
    and fit_in(exchange.added, exchange.dropped, offers, owners)
}

spec fn are_chosen(ids: [Size], offers: [Offer], owners: [Size?]) -> Bool {
  every id in ids {
    id < offers.size
      and every slot in offers[id].slots { slot < owners.size and owners[slot] == id }
  }
}

spec fn has_room(offer: Offer, dropped: [Size], owners: [Size?]) -> Bool {
  every slot in offer.slots {
    slot < owners.size and if owners[slot] is some(owner) { dropped.has(owner) }
  }
}

spec fn fit_in(added: [Size], dropped: [Size], offers: [Offer], owners: [Size?]) -> Bool {
  (every id in added { id < offers.size and has_room(offers[id], dropped, owners) })
    and every j in 0..added.size {
      every i in 0..j { not are_rivals(offers[added[i]], offers[added[j]]) }
    }
}

fn Board.make(edit self, exchange: Exchange) {
  proved require own_all_or_nothing(@offers, @owners) and is_fair(exchange, @offers, @owners)
  claim identical(@offers, old @offers) and own_all_or_nothing(@offers, @owners)

  for at, dropped in exchange.dropped {
    invariant every slot, was in old @owners {
      if was is some(owner) and exchange.dropped[..at].has(owner) {
        @owners[slot] is none
      } else {
        @owners[slot] == was
      }
    }

    @set_owner(dropped, none)
  }

  for at, added in exchange.added {
    invariant every later in at..exchange.added.size {
      every slot in @offers[exchange.added[later]].slots { @owners[slot] is none }
    }

    @set_owner(added, added)
  }
}

// Drops whatever is in the newcomer's way, and refills the slots that this frees, best first.
fn Board.exchange_for(self, newcomer: Size) -> Exchange {
  claim if own_all_or_nothing(@offers, @owners) { is_fair(result, @offers, @owners) }

  var dropped = List<Size>()
  for at, slot in @offers[newcomer].slots {
    invariant if own_all_or_nothing(@offers, @owners) { are_chosen(dropped, @offers, @owners) }
    invariant every done in @offers[newcomer].slots[..at] {
      done < @owners.size and if @owners[done] is some(owner) { dropped.has(owner) }
    }

    if @owners[slot] is some(owner) { dropped.push_unique(owner) }
  }

  var added: List<Size> = [newcomer], taken = copy @offers[newcomer].slots
  while @best_refill(dropped, taken) is some(refill) {
    invariant every id in added {
      every slot in @offers[id].slots { taken.has(slot) }
    }

    added.push(refill)
    taken.extend(@offers[refill].slots)
  }

  change = @total_gain(added) - @total_gain(dropped)
  Exchange { dropped, added, change }
}

fn Board.best_refill(self, dropped: [Size], taken: [Size]) -> Size? {
  claim if result is some(id) {
    id < @offers.size
      and has_room(@offers[id], dropped, @owners)
      and every slot in @offers[id].slots { not taken.has(slot) }
  }

  var best: Size? = none, best_gain = 0
  for offer in dropped {
    for freed in @offers[offer].slots {
      if taken.has(freed) { continue }
      for bidder in @bidders[freed] {
        if @offers[bidder].gain > best_gain and @fits(bidder, dropped, taken) {
          best = bidder
          best_gain = @offers[bidder].gain
        }
      }
    }
  }

  best
}

fn Board.fits(self, offer: Size, dropped: [Size], taken: [Size]) -> Bool {
  @offers[offer].slots.all(slot => {
    is_free = if @owners[slot] is some(owner) { dropped.has(owner) } else { true }
    is_free and not taken.has(slot)
  })
}

// A chain that's still close after this many offers counts as a rival, which keeps a tie quick.
const longest_chain = 8

// Lowers the margins of what the rival would displace. The offers that it displaces may each fall
// back on another's slot in turn, as when a whole row of cells could have moved along by one.
fn Board.lower_margins(self, edit margins: [Int?], rival: Size, close: Int) {
  var chain: List<Size> = [rival]
  loop {
    var dropped = List<Size>(), taken = List<Size>()
    for offer in chain {
      taken.extend(@offers[offer].slots)
      for owner in @owners_in_way(offer, dropped) { dropped.push(owner) }
    }

    // At best, what's been freed is worth as much as one more of the dropped offers.
    deficit = @total_gain(dropped) - @total_gain(chain)
    least_loss = deficit - (dropped.map(offer => @offers[offer].gain).max() else 0)
    next = if least_loss <= close { @best_knock_on(dropped, taken) } else { none }
    is_cut_off = next is not none and chain.size == longest_chain

    var loss = deficit
    while @best_refill(dropped, taken) is some(refill) {
      loss -= @offers[refill].gain
      taken.extend(@offers[refill].slots)
    }

    // If the chain is even better than what was chosen, that counts as a tie.
    margin = max(if is_cut_off { min(loss, least_loss) } else { loss }, 0)
    for offer in dropped { margins[offer] = min(margins[offer] else margin, margin) }
    if is_cut_off { return }
    chain.push(next else return)
  }
}

fn Board.total_gain(self, ids: [Size]) -> Int { ids.sum(offer => @offers[offer].gain) }

// The chosen offers that have one of this one's slots, apart from those that are dropped already.
fn Board.owners_in_way(self, offer: Size, dropped: [Size]) -> List<Size> {
  var owners = List<Size>()
  for slot in @offers[offer].slots {
    if @owners[slot] is some(owner) and not dropped.has(owner) { owners.push_unique(owner) }
  }

  owners
}

// Of the offers that want a freed slot and would displace yet another, the one that loses least.
fn Board.best_knock_on(self, dropped: [Size], taken: [Size]) -> Size? {
  var best: Size? = none, best_change = Int.min_value()
  for offer in dropped {
    for freed in @offers[offer].slots {
      if taken.has(freed) { continue }
      for bidder in @bidders[freed] {
        if @offers[bidder].slots.any(slot => taken.has(slot)) { continue }
        displaced = @owners_in_way(bidder, dropped)
        change = @offers[bidder].gain - @total_gain(displaced)
        if not displaced.is_empty() and change > best_change {
          (best, best_change) = (bidder, change)
        }
      }
    }
  }

  best
}

fn Board.chosen(self, close: Int) -> List<Chosen> {
  proved require own_all_or_nothing(@offers, @owners)
  claim have_no_rivals(result, @offers)

  var margins: List<Int?> = List.filled(@offers.size, none)
  for rival in 0..@offers.size {
    if not @is_chosen(rival) { @lower_margins(edit margins, rival, close) }
  }

  var chosen = List<Chosen>()
  for offer, margin in margins {
    invariant every one in chosen {
      one.offer < offer and every slot in @offers[one.offer].slots {
        slot < @owners.size and @owners[slot] == one.offer
      }
    }

    if @is_chosen(offer) { chosen.push(Chosen { offer, margin }) }
  }

  chosen
}
