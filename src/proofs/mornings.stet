// Lemmas about how many riders have come to a station.
part of mornings

// Whether each of the first `count` slots starts where the one before ends, and they hold `total`.
spec fn are_chained(
  slots: [[Slot; lanes]],
  count: Int,
  lane: Lane,
  total: Int,
  largest: Int,
) -> Bool {
  0 <= count <= slots.size
    and (if count == 0 { total } else { Int(slots[0][lane]) / 1024 }) == 0
    and every at in 0..count {
      slot = Int(slots[at][lane])
      next = if at + 1 < count { Int(slots[at + 1][lane]) / 1024 } else { total }
      slot / 1024 + slot % 1024 == next and slot % 1024 <= largest
    }
}

pub proof fn arrived_by_is_spread(arrivals: Arrivals, lane: Lane, elapsed: Time) {
  require elapsed / slot_length < arrivals.slots.size
  claim arrived_by(arrivals.slots[elapsed / slot_length][lane], elapsed)
    == arrivals.spread(lane, elapsed)
}

pub proof fn next_slot(arrivals: Arrivals, lane: Lane, slot: Int) {
  require arrivals.add_up()
  claim arrivals.before(lane, slot + 1) == arrivals.before(lane, slot) + arrivals.crowd(lane, slot)
  claim 0 <= arrivals.crowd(lane, slot) <= arrivals.largest_crowd
  claim arrivals.before(lane, slot) >= 0
}

pub proof fn later_slot(arrivals: Arrivals, lane: Lane, slot: Int, later: Int) {
  require arrivals.add_up(), slot <= later
  decreases later - slot
  claim arrivals.before(lane, slot) <= arrivals.before(lane, later)
  claim arrivals.before(lane, later) - arrivals.before(lane, slot)
    <= (later - slot) * arrivals.largest_crowd

  if slot < later { later_slot(arrivals, lane, slot, later - 1) }
}

pub proof fn within_slot(arrivals: Arrivals, lane: Lane, elapsed: Int) {
  require arrivals.add_up()

  spec slot = elapsed.floor_div(slot_length)
  claim 0 <= arrivals.before(lane, slot) <= arrivals.spread(lane, elapsed)
  claim arrivals.spread(lane, elapsed) <= arrivals.before(lane, slot + 1)
}

// Nobody who has come goes away again.
pub proof fn riders_only_come(arrivals: Arrivals, lane: Lane, early: Int, late: Int) {
  require arrivals.add_up(), early <= late
  claim 0 <= arrivals.spread(lane, early) <= arrivals.spread(lane, late)

  within_slot(arrivals, lane, early)
  (first, last) = (early.floor_div(slot_length), late.floor_div(slot_length))
  if first < last { later_slot(arrivals, lane, first + 1, last) }
}

// Nobody comes before the rush or after it.
pub proof fn only_in_the_rush(arrivals: Arrivals, rush: Time, lane: Lane, elapsed: Int) {
  require arrivals.cover(rush)
  claim arrivals.come_by(lane, elapsed) == arrivals.spread(lane, min(max(elapsed, 0), rush))

  riders_only_come(arrivals, lane, min(elapsed, rush), max(elapsed, rush))
}

pub proof fn empty_station(arrivals: Arrivals, lane: Lane, elapsed: Int) {
  require arrivals.add_up(), arrivals.largest_crowd == 0
  claim arrivals.come_by(lane, elapsed) == 0

  later_slot(arrivals, lane, 0, max(elapsed.floor_div(slot_length) + 1, 0))
}

// When the rider at this `place` in a slot's crowd has come.
pub proof fn when_rider_comes(arrivals: Arrivals, lane: Lane, slot: Int, place: Int, elapsed: Int) {
  require arrivals.add_up(), 0 <= place < arrivals.crowd(lane, slot)

  spec crowd = arrivals.crowd(lane, slot)
  spec into = elapsed - slot * slot_length
  claim (arrivals.spread(lane, elapsed) > arrivals.before(lane, slot) + place)
    == (crowd * into >= place * slot_length + slot_length / 2)

  now = elapsed.floor_div(slot_length)
  within_slot(arrivals, lane, elapsed)
  if now < slot {
    later_slot(arrivals, lane, now + 1, slot)
  } else if now > slot {
    later_slot(arrivals, lane, slot + 1, now)
    prove crowd * into >= crowd * slot_length
  }
}
