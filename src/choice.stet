// Chooses among offers that compete for slots, so that no slot is used twice and the total gain is
// high. The best total is too hard to find in general, so this takes the best offers first, and
// then makes exchanges for as long as one helps.

pub type Gain = Int where 1 <= it <= 1_000_000

pub data Offer { slots: List<Size>, gain: Gain } where slots.size > 0

// `margin` is the least that's lost by an exchange that gives the slots to some other offer. It's
// none if no other offer wants them.
pub data Chosen { offer: Size, margin: Int? }

// Offers are named by their positions.
data Exchange { dropped: List<Size>, added: List<Size>, change: Int }

type Board {
  offers: [Offer],
  bidders: List<List<Size>>,  // For each slot, the offers that want it.
  owners: List<Size?>,
}

// Returns the chosen offers, in their original order. Of two that are equal, the earlier wins.
pub fn choose(offers: [Offer], slot_count: Size) -> List<Chosen> {
  var board = Board.new(offers, slot_count)
  var best_first: List<Size> = List.filled_by(offers.size, offer => offer)
  best_first.sort_by_int(offer => -offers[offer].gain)
  for offer in best_first {
    if offers[offer].slots.all(slot => board.owners[slot] is none) { board.set_owner(offer, offer) }
  }

  // Each exchange raises the total, which is a whole number, so this ends.
  while board.improve(best_first) {}

  board.chosen()
}

fn Board.new(offers: [Offer], slot_count: Size) -> Board {
  var bidders = List.filled(slot_count, List<Size>())
  for id, offer in offers {
    for slot in offer.slots { bidders[slot].push(id) }
  }

  Board { offers, bidders, owners: List.filled(slot_count, none) }
}

fn Board.is_chosen(self, offer: Size) -> Bool { @owners[@offers[offer].slots[0]] == offer }

fn Board.set_owner(edit self, offer: Size, owner: Size?) {
  for slot in @offers[offer].slots { @owners[slot] = owner }
}

// Tries to bring in each offer, and returns whether anything changed.
fn Board.improve(edit self, order: [Size]) -> Bool {
  var has_changed = false
  for offer in order {
    if @is_chosen(offer) { continue }
    exchange = @exchange_for(offer)
    if exchange.change <= 0 { continue }

    for dropped in exchange.dropped { @set_owner(dropped, none) }
    for added in exchange.added { @set_owner(added, added) }
    has_changed = true
  }

  has_changed
}

// Drops whatever is in the newcomer's way, and refills the slots that this frees, best first.
fn Board.exchange_for(self, newcomer: Size) -> Exchange {
  var dropped = List<Size>()
  for slot in @offers[newcomer].slots {
    if @owners[slot] is some(owner) { dropped.push_unique(owner) }
  }

  var added: List<Size> = [newcomer], taken = copy @offers[newcomer].slots
  while @best_refill(dropped, taken) is some(refill) {
    added.push(refill)
    taken.extend(@offers[refill].slots)
  }

  change = added.sum(offer => @offers[offer].gain) - dropped.sum(offer => @offers[offer].gain)
  Exchange { dropped, added, change }
}

fn Board.best_refill(self, dropped: [Size], taken: [Size]) -> Size? {
  var best: Size? = none, best_gain = 0
  for offer in dropped {
    for freed in @offers[offer].slots {
      if taken.has(freed) { continue }
      for bidder in @bidders[freed] {
        if @offers[bidder].gain > best_gain and @fits(bidder, dropped, taken) {
          best = bidder
          best_gain = @offers[bidder].gain
        }
      }
    }
  }

  best
}

fn Board.fits(self, offer: Size, dropped: [Size], taken: [Size]) -> Bool {
  @offers[offer].slots.all(slot => {
    is_free = if @owners[slot] is some(owner) { dropped.has(owner) } else { true }
    is_free and not taken.has(slot)
  })
}

fn Board.chosen(self) -> List<Chosen> {
  var margins: List<Int?> = List.filled(@offers.size, none)
  for rival in 0..@offers.size {
    if @is_chosen(rival) { continue }
    exchange = @exchange_for(rival)
    loss = -exchange.change
    for offer in exchange.dropped { margins[offer] = min(margins[offer] else loss, loss) }
  }

  var chosen = List<Chosen>()
  for offer, margin in margins {
    if @is_chosen(offer) { chosen.push(Chosen { offer, margin }) }
  }

  chosen
}
