// Finds when a platform will be empty with one lookup, though riders keep coming as others board.
//
// Say that each rider takes `pace` to board, and that a bus starts at time t when n riders have
// already boarded at the station. It gets to rider k at t + (k - n) * pace, so k is there in time
// if
//
//     arrival(k) - k * pace <= t - n * pace.
//
// The right side is the bus's *key*, and the left is the rider's. If riders come more than `pace`
// apart then their keys rise, and those who want the bus are just those whose keys are at most its
// own. A slot's riders are evenly spaced, so that count is a straight line in each slot's range of
// keys. The table has a cell for each 4,096 keys, which names the two lines that can cross it.
part proofs/boarding

import cpu/simd512
import ./line { slot_bits, slot_length }
import ./mornings { Arrivals, Lane, Riders, crowd_bits, crowd_of, lanes }
import ./service { Time, TimePerRider, day, hour }

const cell_bits = 12
const cells_per_slot = slot_length >> cell_bits

// There's an empty slot before the rush, and two after it.
const max_slots = 12 * hour / slot_length + 4
const max_cells = lanes * max_slots * cells_per_slot

// These keep a slot's keys at least a cell apart from the next one's, and its crowd in four bits.
const max_crowd = 15
const max_slot_boarding = slot_length - (1 << cell_bits)

type Pace = i32 where 0 <= it <= max_slot_boarding
type FewRiders = i32 where 0 <= it <= max_crowd * max_slots
type SlotCrowd = u32 where it < 1 << crowd_bits
type Spent = i32 where 0 <= it <= 65_535 * max_slot_boarding
type Cell = i32 where 0 <= it < max_cells

// When boarding can start. It can be past the end of the day, but nobody gets off there.
pub type Unloaded = i32 where 0 <= it <= 6 * day

// The riders who will have come when a platform is first empty.
pub type Wanting = i32 where -lift <= it < 1 << 22

// A cell describes the last slot that starts before the cell ends. It has the riders who came
// before that slot in its low 16 bits, then the crowds of the slot before and of the slot itself,
// and in its top bit whether the slot's number is odd.
const earlier_crowd_shift = 16
const crowd_shift = 20
const odd_bit: u32 = 1 << 31

// A key is within 2^14 of its slot's start, so the distance is worked out in the top 15 bits.
const distance_shift = 31 - slot_bits

// A line's count is negative before its slot starts. This much is added while it's rounded down.
const lift = 16

pub type Table {
  cells: List<u32> = [0],  // Each lane's, one after another.
  first_cell: [Cell; lanes] = [0; lanes],
  last_cell: [Cell; lanes] = [0; lanes],
  riders: [Riders; lanes] = [0; lanes],
  pace: Pace = 0,
  origin: i32 where -hour <= it <= day + hour = 0,  // Keys are counted from here.

  // The line for each size of crowd.
  slopes: [F32; max_crowd + 1] = [0.0; max_crowd + 1],
  intercepts: [F32; max_crowd + 1] = [0.0; max_crowd + 1],
} where every lane in 0..lanes { last_cell[lane] < cells.size }

// What the first stage of a lookup hands to the second, for each of n buses.
pub type Scratch<n> { keys: [[i32; lanes]; n], cells: [[Cell; lanes]; n] }

pub inline fn Scratch.new<n>() -> Scratch<n> {
  Scratch { keys: [[0; lanes]; n], cells: [[0; lanes]; n] }
}

pub fn Table.new() -> Table { Table {} }

// Whether a station's riders always come far enough apart for a table.
pub fn suits(arrivals: Arrivals, pace: TimePerRider) -> Bool {
  0 < arrivals.largest_crowd <= max_crowd and arrivals.largest_crowd * pace <= max_slot_boarding
}

// Whether the riders who are there in time for a bus with this key are just the first `count`. The
// key is counted from the start of the rush.
pub spec fn are_in_time(arrivals: Arrivals, lane: Lane, pace: Int, key: Int, count: Int) -> Bool {
  opaque
  every rider in 0..1 << 23 {
    (arrivals.come_by(lane, key + rider * pace) > rider) == (rider < count)
  }
}

// Whether every lookup gives the right answer for this station.
pub spec fn Table.is_for(self, arrivals: Arrivals, opens: Int, pace: Int) -> Bool {
  opaque
  every lane in 0..lanes {
    every start in 0..=6 * day {
      every boarded in 0..1 << 16 {
        count = @answer(lane, start, boarded)
        are_in_time(arrivals, lane, pace, start - opens - boarded * pace, count)
      }
    }
  }
}

// Makes this the table for a station that suits one.
pub fn Table.fill(edit self, arrivals: Arrivals, opens: Time, pace: TimePerRider) {
  require suits(arrivals, pace)
  proved require arrivals.add_up()
  claim @is_for(arrivals, opens, pace)

  @pace = Pace(pace)

  // Half a pace puts each slot's start midway between its first rider's key and the one before.
  @origin = opens + @pace / 2 - slot_length
  @riders = arrivals.riders
  for crowd in 0..Int(arrivals.largest_crowd) + 1 {
    @slopes[crowd] = slope_of(crowd, @pace)
    @intercepts[crowd] = intercept_of(crowd, @pace)
  }

  @fill_cells(arrivals)
  proof table_is_right(self, arrivals, opens)
}

// Rider r has come if crowd * distance >= r * keys + slot_length / 2 - crowd * (pace / 2). With the
// half that's added, no count is within 2^-15 of a whole number, and a float is closer.
fn slope_of(crowd: Int, pace: Pace) -> F32 {
  F32(F64(crowd) / F64(slot_length - crowd * pace) / F64(1 << distance_shift))
}

fn intercept_of(crowd: Int, pace: Pace) -> F32 {
  head_start = F64(crowd * (pace / 2) - slot_length / 2) + 0.5
  F32(head_start / F64(slot_length - crowd * pace) + F64(1 + lift))
}

simd fn Table.fill_cells(edit self, arrivals: Arrivals) {
  proved require arrivals.add_up(), suits(arrivals, @pace)
  claim every lane in 0..lanes { @has_cells(arrivals, lane) }

  slots = arrivals.slots.size + 3
  @cells.grow_to(lanes * slots * cells_per_slot, 0)
  var first_cell = [Cell(0); lanes], cell = [i32(0); lanes]
  for lane in 0..lanes { first_cell[lane] = Cell(lane * slots * cells_per_slot) }

  prove are_apart(first_cell, slots)
  edit cells = @cells[..]
  pace = @pace
  var before = [FewRiders(0); lanes], earlier_crowds = [SlotCrowd(0); lanes]
  for number in 0..slots {
    invariant every lane in 0..lanes {
      before[lane] == arrivals.before(lane, number - 1)
        and earlier_crowds[lane] == arrivals.crowd(lane, number - 2)
        and (number == 0
          or cell[lane] == first_cell[lane] + cell_of(arrivals, lane, pace, number - 1))
        and are_filled(cells, first_cell[lane], arrivals, lane, pace, number)
    }

    prove every lane in 0..lanes { slot_fits(arrivals, lane, pace, number) } by {
      slots_fit(arrivals, lane, pace, number)
    }

    slot = if 1 <= number < slots - 2 { arrivals.slots[number - 1] } else { no_riders }
    start = Time(number * slot_length)
    var words = [u32(0); lanes], crowds = [SlotCrowd(0); lanes]
    for lane in 0..lanes {
      invariant every done in 0..lane {
        crowds[done] == arrivals.crowd(done, number - 1)
          and words[done] == word_of(arrivals, done, number)
          and cell[done] == first_cell[done] + cell_of(arrivals, done, pace, number)
      }

      crowds[lane] = u32(crowd_of(slot[lane]))
      cell[lane] = first_cell[lane] + ((start - before[lane] * pace) >> cell_bits)
      words[lane] = cell_word(number, before[lane], earlier_crowds[lane], crowds[lane])
    }

    for lane in 0..lanes { before[lane] += crowd_of(slot[lane]) }
    earlier_crowds = crowds

    // The next slot overwrites whichever of these cells it reaches.
    for lane in 0..lanes {
      invariant are_filled_to(cells, first_cell, arrivals, pace, number, lane)

      edit span = cells[Int(cell[lane])..Int(cell[lane]) + cells_per_slot]
      for k in 0..cells_per_slot { span[k] = words[lane] }
    }
  }

  @first_cell = first_cell
  for lane in 0..lanes { @last_cell[lane] = Cell(cell[lane]) }
}

inline fn cell_word(number: Size, before: FewRiders, earlier: SlotCrowd, crowd: SlotCrowd) -> u32 {
  claim if earlier <= max_crowd and crowd <= max_crowd {
    result == packed(number, before, earlier, crowd)
  }

  odd = if number % 2 == 1 { odd_bit } else { 0 }
  odd | u32(before) | (earlier << earlier_crowd_shift) | (crowd << crowd_shift)
}

const no_riders = [mornings.Slot(0); lanes]

// For each of the first `count` buses, finds how many riders will have come when the platform is
// first empty, if it has room for them all. The answer is below `boarded` if it's already empty.
pub simd fn Table.look_up<n>(
  self,
  count: Size,
  unloaded: [[Unloaded; lanes]; n],
  boarded: [[Riders; lanes]; n],
  edit scratch: Scratch<n>,
  edit wanting: [[Wanting; lanes]; n],
) {
  require count <= n
  claim every bus in 0..count {
    every lane in 0..lanes {
      boarded[bus][lane] < 1 << 16
        and wanting[bus][lane] == @answer(lane, unloaded[bus][lane], boarded[bus][lane])
    }
  }

  // Sixteen separate loads are faster here than a gather, so this is kept apart from its caller,
  // which enables gathers.
  simd512.enable()
  cells = @cells[..]
  (pace, origin) = (@pace, @origin)
  first = copy @first_cell
  last = copy @last_cell
  for bus in 0..count {
    invariant every done in 0..bus {
      every lane in 0..lanes {
        boarded[done][lane] < 1 << 16
          and scratch.keys[done][lane] == @key(unloaded[done][lane], boarded[done][lane])
          and scratch.cells[done][lane] == @cell_at(lane, scratch.keys[done][lane])
      }
    }

    var spent = [Spent(0); lanes]
    for lane in 0..lanes { spent[lane] = i32(u16(boarded[bus][lane])) * pace }
    for lane in 0..lanes {
      key = unloaded[bus][lane] - origin - spent[lane]
      scratch.keys[bus][lane] = key
      scratch.cells[bus][lane] = min(max(first[lane] + (key >> cell_bits), first[lane]), last[lane])
    }
  }

  slopes = copy @slopes
  intercepts = copy @intercepts
  riders = copy @riders
  for bus in 0..count {
    invariant every done in 0..bus {
      every lane in 0..lanes {
        wanting[done][lane] == @count_at(lane, scratch.keys[done][lane])
      }
    }

    var words = [u32(0); lanes]
    for lane in 0..lanes { words[lane] = cells[Int(scratch.cells[bus][lane])] }
    for lane in 0..lanes {
      word = words[lane]
      distance = distance_into(word, scratch.keys[bus][lane], pace)
      crowd = crowd_at(word, distance)
      lifted = lifted_count(distance, slopes[crowd], intercepts[crowd])

      // The end of the rush cuts its last slot short.
      wanting[bus][lane] = min(i32(word & 0xffff) - lift + i32(lifted), riders[lane])
    }
  }
}

// Returns how far a key is past the start of its cell's slot, times 2^distance_shift. The slot
// starts at `number * slot_length - before * pace`. Only the low 15 bits of that matter, so this
// wraps on purpose, and the cell's other fields drop out.
inline fn distance_into(word: u32, key: i32, pace: Pace) -> i32 {
  i32.wrap(((u32.wrap(key) +% word *% u32(pace)) <<% distance_shift) ^ (word & odd_bit))
}

// A key that's before the start of its cell's slot is in the slot before.
inline fn crowd_at(word: u32, distance: i32) -> Int {
  Int((if distance < 0 { word >> earlier_crowd_shift } else { word >> crowd_shift }) & max_crowd)
}

inline fn lifted_count(distance: i32, slope: F32, intercept: F32) -> Int {
  F32(distance).mul_add(slope, intercept).to_int_clamped(0, 2 * lift)
}
