fn offer(take slots: List<Size>, gain: Gain) -> Offer { Offer { slots, gain } }

test "an offer with no rival has no margin" {
  expect choose([offer([0, 1], 5)], 2) == [Chosen { offer: 0, margin: none }]
  expect choose([], 0).is_empty()
}

test "a tie goes to the earlier offer, with a margin of 0" {
  expect choose([offer([0, 1], 5), offer([0, 2], 5)], 3) == [Chosen { offer: 0, margin: 0 }]
}

test "the best offer gives way to two that are better together" {
  expect choose([offer([0, 3], 9), offer([0, 2], 6), offer([1, 3], 6)], 4)
    == [Chosen { offer: 1, margin: 3 }, Chosen { offer: 2, margin: 3 }]
}

test "the margin of a swap counts both halves" {
  offers = [offer([0, 2], 9), offer([1, 3], 9), offer([0, 3], 8), offer([1, 2], 7)]
  expect choose(offers, 4) == [Chosen { offer: 0, margin: 3 }, Chosen { offer: 1, margin: 3 }]
}

type Slot = Int where 0 <= it < 8

test "no slot is used twice, and no offer beats all that's in its way" (
  drawn: List<(Slot, Slot, Slot, Gain)>,
) {
  offers = drawn.map(((a, b, c, gain)) => offer(Set<Size>.of([a, b, c]).keys(), gain))
  chosen = choose(offers, 8)
  for slot in 0..8 {
    expect chosen.count(one => offers[one.offer].slots.has(slot)) <= 1
  }

  for one in chosen { expect (one.margin else 0) >= 0 }
  for wanted in offers {
    in_the_way = chosen.filter(one => offers[one.offer].slots.any(slot => wanted.slots.has(slot)))
    expect in_the_way.sum(one => offers[one.offer].gain) >= wanted.gain
  }
}

// Offers 2i and 2i + 1 give cell i the place on its left and on its right. In a ring, the last
// place is the first. Moving every cell to the right loses `loss` in all.
test "a margin is found however many offers have to give way, in a row or a ring" {
  (count, is_ring, loss) = (each(2..=20), each(false, true), each(0, 30))
  (worse, place_count) = (each(0, count / 2, count - 1), if is_ring { count } else { count + 1 })
  var offers = List<Offer>()
  for i in 0..count {
    offers.push(offer([Size(i), Size(count + i)], 1000))
    right = Size(count + (i + 1) % place_count)
    offers.push(offer([Size(i), right], Gain(if i == worse { 1000 - loss } else { 1000 })))
  }

  chosen = choose(offers, Size(count + place_count), close: 30)
  expect chosen.size == count
  expect chosen.all(one => one.margin is some(margin) and margin <= loss)
}
