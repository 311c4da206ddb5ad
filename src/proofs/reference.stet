// Lemmas about the reference.
part of reference

pub spec fn Visit.is_in_range(self) -> Bool {
  0 <= @off <= @aboard <= max_capacity
    and 0 <= @queued <= @on <= @boarded
    and @load() <= max_capacity
    and 0 <= @free <= @left <= day
    and 0 <= @reached <= @docked <= @unloaded <= @ready
}

pub proof fn only_more_come(scene: Scene, early: Int, late: Int) {
  require scene.draw.arrivals.add_up(), early <= late
  claim 0 <= scene.come_by(early) <= scene.come_by(late)

  opens = scene.stop.opens
  mornings.riders_only_come(scene.draw.arrivals, scene.lane, early - opens, late - opens)
}

pub proof fn boarders_have_come(scene: Scene, now: Int, boarded: Int, room: Int) {
  spec count = scene.boarders(now, boarded, room)
  spec come = scene.come_by(now + count * scene.service.boarding)

  require scene.draw.arrivals.add_up()
  decreases room

  claim count == 0 or boarded + count <= come
  claim count >= room or come <= boarded + count

  if count > 0 {
    boarders_have_come(scene, now + scene.service.boarding, boarded + 1, room - 1)
    only_more_come(scene, now, now + count * scene.service.boarding)
  }
}

proof fn lateness_is_known(one: [Report], other: [Report], headway: Int, bus: Int, now: Int) {
  require agree_until(one, other, now)
  claim known_lateness(one, headway, bus, now) == known_lateness(other, headway, bus, now)

  if one.size > 0 {
    lateness_is_known(one[..one.size - 1], other[..one.size - 1], headway, bus, now)
  }
}
