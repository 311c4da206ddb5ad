// Finds when a platform will be empty with one lookup, though riders keep coming as others board.
//
// Say that each rider takes `pace` to board, and that a bus starts at time t when n riders have
// already boarded at the station. It gets to rider k at t + (k - n) * pace, so k is there in time
// if
//
//     arrival(k) - k * pace <= t - n * pace.
//
// The right side is the bus's *key*, and the left is the rider's. If riders come more than `pace`
// apart then their keys rise, and those who want the bus are just those whose keys are at most its
// own. A slot's riders are evenly spaced, so that count is a straight line in each slot's range of
// keys. The table has a cell for each 4,096 keys, which names the two lines that can cross it.
import cpu/simd512
import ./line { slot_bits, slot_length }
import ./mornings { Arrivals, Riders, crowd_bits, crowd_of, lanes }
import ./service { Time, TimePerRider, day, hour }

const cell_bits = 12
const cells_per_slot = slot_length >> cell_bits

// There's an empty slot before the rush, and two after it.
const max_slots = 12 * hour / slot_length + 4
const max_cells = lanes * max_slots * cells_per_slot

// These keep a slot's keys at least a cell apart from the next one's, and its crowd in four bits.
const max_crowd = 15
const max_slot_boarding = slot_length - (1 << cell_bits)

type Pace = i32 where 0 <= it <= max_slot_boarding
type FewRiders = i32 where 0 <= it <= max_crowd * max_slots
type SlotCrowd = u32 where it < 1 << crowd_bits
type Spent = i32 where 0 <= it <= 65_535 * max_slot_boarding
type Cell = i32 where 0 <= it < max_cells

// When boarding can start. It can be past the end of the day, but nobody gets off there.
pub type Unloaded = i32 where 0 <= it <= 6 * day

// The riders who will have come when a platform is first empty.
pub type Wanting = i32 where -lift <= it < 1 << 22

// A cell describes the last slot that starts before the cell ends. It has the riders who came
// before that slot in its low 16 bits, then the crowds of the slot before and of the slot itself,
// and in its top bit whether the slot's number is odd.
const earlier_crowd_shift = 16
const crowd_shift = 20
const odd_bit: u32 = 1 << 31

// A key is within 2^14 of its slot's start, so the distance is worked out in the top 15 bits.
const distance_shift = 31 - slot_bits

// A line's count is negative before its slot starts. This much is added while it's rounded down.
const lift = 16

pub type Table {
  cells: List<u32> = [0],  // Each lane's, one after another.
  first_cell: [Cell; lanes] = [0; lanes],
  last_cell: [Cell; lanes] = [0; lanes],
  riders: [Riders; lanes] = [0; lanes],
  pace: Pace = 0,
  origin: i32 where -hour <= it <= day + hour = 0,  // Keys are counted from here.

  // The line for each size of crowd.
  slopes: [F32; max_crowd + 1] = [0.0; max_crowd + 1],
  intercepts: [F32; max_crowd + 1] = [0.0; max_crowd + 1],
} where every lane in 0..lanes { last_cell[lane] < cells.size }

// What the first stage of a lookup hands to the second, for each of n buses.
pub type Scratch<n> { keys: [[i32; lanes]; n], cells: [[Cell; lanes]; n] }

pub inline fn Scratch.new<n>() -> Scratch<n> {
  Scratch { keys: [[0; lanes]; n], cells: [[0; lanes]; n] }
}

pub fn Table.new() -> Table { Table {} }

// Whether a station's riders always come far enough apart for a table.
pub fn suits(arrivals: Arrivals, pace: TimePerRider) -> Bool {
  0 < arrivals.largest_crowd <= max_crowd and arrivals.largest_crowd * pace <= max_slot_boarding
}

// Makes this the table for a station that suits one.
pub fn Table.fill(edit self, arrivals: Arrivals, opens: Time, pace: TimePerRider) {
  require suits(arrivals, pace)

  @pace = Pace(pace)

  // Half a pace puts each slot's start midway between its first rider's key and the one before.
  @origin = opens + @pace / 2 - slot_length
  @riders = arrivals.riders
  for crowd in 0..=Int(arrivals.largest_crowd) {
    // Rider r has come if crowd * distance >= r * keys + slot_length / 2 - crowd * (pace / 2). With
    // the half that's added, no count is within 2^-15 of a whole number, and a float is closer.
    keys = F64(slot_length - crowd * @pace)
    head_start = F64(crowd * (@pace / 2) - slot_length / 2) + 0.5
    @slopes[crowd] = F32(F64(crowd) / keys / F64(1 << distance_shift))
    @intercepts[crowd] = F32(head_start / keys + F64(1 + lift))
  }

  @fill_cells(arrivals)
}

simd fn Table.fill_cells(edit self, arrivals: Arrivals) {
  slots = arrivals.slots.size + 3
  @cells.grow_to(lanes * slots * cells_per_slot, 0)
  var first_cell = [Cell(0); lanes], cell = [i32(0); lanes]
  for lane in 0..lanes { first_cell[lane] = Cell(lane * slots * cells_per_slot) }

  edit cells = @cells[..]
  pace = @pace
  var before = [FewRiders(0); lanes], earlier_crowds = [SlotCrowd(0); lanes]
  for number in 0..slots {
    slot = if 1 <= number < slots - 2 { arrivals.slots[number - 1] } else { no_riders }
    start = Time(number * slot_length)
    odd = if number % 2 == 1 { odd_bit } else { 0 }
    var words = [u32(0); lanes], crowds = [SlotCrowd(0); lanes]
    for lane in 0..lanes {
      crowds[lane] = u32(crowd_of(slot[lane]))
      cell[lane] = first_cell[lane] + ((start - before[lane] * pace) >> cell_bits)
      words[lane] = odd
        | u32(before[lane])
        | (earlier_crowds[lane] << earlier_crowd_shift)
        | (crowds[lane] << crowd_shift)
    }

    for lane in 0..lanes { before[lane] += crowd_of(slot[lane]) }
    earlier_crowds = crowds

    // The next slot overwrites whichever of these cells it reaches.
    for lane in 0..lanes {
      edit span = cells[Int(cell[lane])..Int(cell[lane]) + cells_per_slot]
      for k in 0..cells_per_slot { span[k] = words[lane] }
    }
  }

  @first_cell = first_cell
  for lane in 0..lanes { @last_cell[lane] = Cell(cell[lane]) }
}

const no_riders = [mornings.Slot(0); lanes]

// For each of the first `count` buses, finds how many riders will have come when the platform is
// first empty, if it has room for them all. The answer is below `boarded` if it's already empty.
pub simd fn Table.look_up<n>(
  self,
  count: Size,
  unloaded: [[Unloaded; lanes]; n],
  boarded: [[Riders; lanes]; n],
  edit scratch: Scratch<n>,
  edit wanting: [[Wanting; lanes]; n],
) {
  require count <= n

  // Sixteen separate loads are faster here than a gather, so this is kept apart from its caller,
  // which enables gathers.
  simd512.enable()
  cells = @cells[..]
  (pace, origin) = (@pace, @origin)
  first = copy @first_cell
  last = copy @last_cell
  for bus in 0..count {
    var spent = [Spent(0); lanes]
    for lane in 0..lanes { spent[lane] = i32(u16(boarded[bus][lane])) * pace }
    for lane in 0..lanes {
      key = unloaded[bus][lane] - origin - spent[lane]
      scratch.keys[bus][lane] = key
      scratch.cells[bus][lane] = min(max(first[lane] + (key >> cell_bits), first[lane]), last[lane])
    }
  }

  slopes = copy @slopes
  intercepts = copy @intercepts
  riders = copy @riders
  for bus in 0..count {
    var words = [u32(0); lanes]
    for lane in 0..lanes { words[lane] = cells[Int(scratch.cells[bus][lane])] }
    for lane in 0..lanes {
      word = words[lane]
      distance = distance_into(word, scratch.keys[bus][lane], pace)
      crowd = Int(
        (if distance < 0 { word >> earlier_crowd_shift } else { word >> crowd_shift }) & max_crowd
      )
      lifted = F32(distance).mul_add(slopes[crowd], intercepts[crowd]).to_int_clamped(0, 2 * lift)

      // The end of the rush cuts its last slot short.
      wanting[bus][lane] = min(i32(word & 0xffff) - lift + i32(lifted), riders[lane])
    }
  }
}

// Returns how far a key is past the start of its cell's slot, times 2^distance_shift. The slot
// starts at `number * slot_length - before * pace`. Only the low 15 bits of that matter, so this
// wraps on purpose, and the cell's other fields drop out.
inline fn distance_into(word: u32, key: i32, pace: Pace) -> i32 {
  i32.wrap(((u32.wrap(key) +% word *% u32(pace)) <<% distance_shift) ^ (word & odd_bit))
}
