// Why the table's answers are exact.
//
// A slot's `number` is as the table has it, so slot 1 is the first of the rush.
part of boarding

// What `look_up` works out for one lane.
pub spec fn Table.answer(self, lane: Lane, start: Int, boarded: Int) -> Int {
  require 0 <= start <= 6 * day, 0 <= boarded < 1 << 16

  @count_at(lane, i32(@key(start, boarded)))
}

spec fn Table.key(self, start: Int, boarded: Int) -> Int { start - @origin - boarded * @pace }

spec fn Table.cell_at(self, lane: Lane, key: i32) -> Int {
  min(max(Int(@first_cell[lane]) + (key >> cell_bits), @first_cell[lane]), @last_cell[lane])
}

spec fn Table.count_at(self, lane: Lane, key: i32) -> Int {
  min(@count_from(@cells[@cell_at(lane, key)], key), @riders[lane])
}

spec fn Table.count_from(self, word: u32, key: i32) -> Int {
  distance = distance_into(word, key, @pace)
  crowd = crowd_at(word, distance)
  Int(word & 0xffff) - lift + lifted_count(distance, @slopes[crowd], @intercepts[crowd])
}

// The key at which a slot starts.
spec fn start_of(arrivals: Arrivals, lane: Lane, pace: Int, number: Int) -> Int {
  number * slot_length - arrivals.before(lane, number - 1) * pace
}

spec fn cell_of(arrivals: Arrivals, lane: Lane, pace: Int, number: Int) -> Int {
  start_of(arrivals, lane, pace, number).floor_div(1 << cell_bits)
}

spec fn packed(number: Int, before: Int, earlier_crowd: Int, crowd: Int) -> Int {
  before + (earlier_crowd << earlier_crowd_shift) + (crowd << crowd_shift) + number % 2 * (1 << 31)
}

spec fn word_of(arrivals: Arrivals, lane: Lane, number: Int) -> Int {
  slot = number - 1
  packed(
    number,
    arrivals.before(lane, slot),
    arrivals.crowd(lane, slot - 1),
    arrivals.crowd(lane, slot),
  )
}

// The last of the first `count` slots that starts before this cell ends.
spec fn slot_at(arrivals: Arrivals, lane: Lane, pace: Int, cell: Int, count: Int) -> Int {
  decreases count
  claim 0 <= result < max(count, 1)
  claim result == 0 or cell_of(arrivals, lane, pace, result) <= cell
  claim result >= count - 1 or cell < cell_of(arrivals, lane, pace, result + 1)

  if count <= 1 { return 0 }
  if cell_of(arrivals, lane, pace, count - 1) <= cell { return count - 1 }
  slot_at(arrivals, lane, pace, cell, count - 1)
}

// Whether a lane's cells describe its first `count` slots.
spec fn are_filled(
  cells: [u32],
  first: Int,
  arrivals: Arrivals,
  lane: Lane,
  pace: Int,
  count: Int,
) -> Bool {
  count <= 0
    or every at in first..first + cell_of(arrivals, lane, pace, count - 1) + cells_per_slot {
      0 <= at < cells.size
        and cells[at] == word_of(arrivals, lane, slot_at(arrivals, lane, pace, at - first, count))
    }
}

// The same for every lane, where those before `lane` already have one slot more.
spec fn are_filled_to(
  cells: [u32],
  first: [Cell; lanes],
  arrivals: Arrivals,
  pace: Int,
  count: Int,
  lane: Int,
) -> Bool {
  every other in 0..lanes {
    are_filled(
      cells,
      first[other],
      arrivals,
      other,
      pace,
      if other < lane { count + 1 } else { count },
    )
  }
}

spec fn are_apart(first: [Cell; lanes], slots: Int) -> Bool {
  every lane in 0..lanes {
    every other in 0..lane { first[other] + slots * cells_per_slot <= first[lane] }
  }
}

spec fn Table.has_cells(self, arrivals: Arrivals, lane: Lane) -> Bool {
  slots = arrivals.slots.size + 3
  arrivals.before(lane, slots - 2) < 1 << 16
    and @last_cell[lane] == @first_cell[lane] + cell_of(arrivals, lane, @pace, slots - 1)
    and are_filled(@cells, @first_cell[lane], arrivals, lane, @pace, slots)
}

spec fn Table.has_line(self, crowd: Int) -> Bool {
  0 <= crowd <= max_crowd
    and crowd * @pace <= max_slot_boarding
    and identical(@slopes[crowd], slope_of(crowd, @pace))
    and identical(@intercepts[crowd], intercept_of(crowd, @pace))
}

spec fn Table.has_lines(self, count: Int) -> Bool {
  every crowd in 0..count { @has_line(crowd) }
}

// A slot has at least a cell of keys, and at most four.
spec fn slot_fits(arrivals: Arrivals, lane: Lane, pace: Int, number: Int) -> Bool {
  crowd = arrivals.crowd(lane, number - 1)
  cell = cell_of(arrivals, lane, pace, number)
  0 <= crowd <= min(arrivals.largest_crowd, max_crowd)
    and arrivals.before(lane, number) == arrivals.before(lane, number - 1) + crowd
    and (number < 0 or 0 <= cell <= number * cells_per_slot)
    and cell - cells_per_slot <= cell_of(arrivals, lane, pace, number - 1) < cell
}

proof fn slot_keys(arrivals: Arrivals, lane: Lane, pace: Pace, number: Int) {
  require arrivals.add_up(), suits(arrivals, pace)

  spec spent = arrivals.crowd(lane, number - 1) * pace
  claim 0 <= spent <= max_slot_boarding
  claim start_of(arrivals, lane, pace, number + 1)
    == start_of(arrivals, lane, pace, number) + slot_length - spent
}

proof fn slots_fit(arrivals: Arrivals, lane: Lane, pace: Pace, number: Int) {
  require arrivals.add_up(), suits(arrivals, pace)
  decreases number
  claim slot_fits(arrivals, lane, pace, number)

  if number > 0 { slots_fit(arrivals, lane, pace, number - 1) }
}

// Whether `count` riders of a crowd are in time for a key that's this far into their slot.
spec fn is_on_line(crowd: Int, pace: Int, distance: Int, count: Int) -> Bool {
  keys = slot_length - crowd * pace
  (count - 1) * keys <= crowd * distance + crowd * (pace / 2) - slot_length / 2 < count * keys
}

// Rounding never moves a count past a whole number.
proof fn float_is_near(crowd: Int, keys: Int, head_start: Int, distance: Int) {
  require 0 <= crowd <= 15, 4096 <= keys <= 16_384, -8192 <= head_start <= 0
  require -4096 <= distance < keys

  spec slope = F32(F64(crowd) / F64(keys) / 131_072.0)
  spec intercept = F32((F64(head_start) + 0.5) / F64(keys) + 17.0)
  spec count = lifted_count(i32(distance * 131_072), slope, intercept) - lift
  claim (count - 1) * keys <= crowd * distance + head_start < count * keys

  exact = (F64(crowd) * F64(distance) + F64(head_start) + 0.5) / F64(keys) + 17.0
  prove (F64(F32(distance * 131_072).mul_add(slope, intercept)) - exact).abs() <= 2e-5
}

proof fn line_is_right(table: Table, crowd: Int, distance: Int) {
  require table.has_line(crowd), -4096 <= distance < slot_length - crowd * table.pace

  spec lifted =
    lifted_count(i32(distance << distance_shift), table.slopes[crowd], table.intercepts[crowd])
  claim is_on_line(crowd, table.pace, distance, lifted - lift)

  pace = table.pace
  float_is_near(crowd, slot_length - crowd * pace, crowd * (pace / 2) - slot_length / 2, distance)
}

proof fn word_is_read(word: u32, number: Int, before: Int, earlier_crowd: Int, crowd: Int) {
  require number >= 0, 0 <= before < 1 << 16, 0 <= earlier_crowd <= 15, 0 <= crowd <= 15
  require word == packed(number, before, earlier_crowd, crowd)
  claim word & 0xffff == before, word & odd_bit == number % 2 * (1 << 31)
  claim (word >> earlier_crowd_shift) & max_crowd == earlier_crowd
  claim (word >> crowd_shift) & max_crowd == crowd
}

proof fn distance_is_right(word: u32, key: i32, pace: Pace, number: Int, distance: Int) {
  require number >= 0, word >> 31 == number % 2, -slot_length <= distance < slot_length
  require distance == key - number * slot_length + Int(word & 0xffff) * pace
  claim distance_into(word, key, pace) == distance << distance_shift

  prove Int(word) * pace == Int(word & 0xffff) * pace + 65_536 * (Int(word >> 16) * pace)
}

// Whether a rider has come by their turn, for a bus with this key.
spec fn is_in_time(arrivals: Arrivals, lane: Lane, pace: Int, key: Int, rider: Int) -> Bool {
  arrivals.spread(lane, key - slot_length + pace / 2 + rider * pace) > rider
}

proof fn in_own_slot(
  arrivals: Arrivals,
  lane: Lane,
  pace: Pace,
  key: Int,
  number: Int,
  rider: Int,
) {
  spec crowd = arrivals.crowd(lane, number - 1)
  spec place = rider - arrivals.before(lane, number - 1)
  spec distance = key - start_of(arrivals, lane, pace, number)
  spec keys = slot_length - crowd * pace

  require arrivals.add_up(), 0 <= place < crowd

  claim is_in_time(arrivals, lane, pace, key, rider)
    == (crowd * distance + crowd * (pace / 2) - slot_length / 2 >= place * keys)

  elapsed = key - slot_length + pace / 2 + rider * pace
  mornings.when_rider_comes(arrivals, lane, number - 1, place, elapsed)
}

// All the riders of the slots that a key is past are in time.
proof fn earlier_riders(
  arrivals: Arrivals,
  lane: Lane,
  pace: Pace,
  key: Int,
  number: Int,
  rider: Int,
) {
  require arrivals.add_up(), suits(arrivals, pace)
  require start_of(arrivals, lane, pace, number) <= key,
    0 <= rider < arrivals.before(lane, number - 1)
  decreases number
  claim is_in_time(arrivals, lane, pace, key, rider)

  place = rider - arrivals.before(lane, number - 2)
  if place < 0 {
    earlier_riders(arrivals, lane, pace, key, number - 1, rider)
  } else {
    crowd = arrivals.crowd(lane, number - 2)
    past_the_slot(crowd, pace, key - start_of(arrivals, lane, pace, number - 1), place)
    in_own_slot(arrivals, lane, pace, key, number - 1, rider)
  }
}

proof fn past_the_slot(crowd: Int, pace: Pace, distance: Int, place: Int) {
  spec keys = slot_length - crowd * pace

  require 0 <= place < crowd <= max_crowd, 4096 <= keys <= distance

  claim crowd * distance + crowd * (pace / 2) - slot_length / 2 >= place * keys
}

// None of the riders of the slots that a key hasn't reached is in time.
proof fn later_riders(
  arrivals: Arrivals,
  lane: Lane,
  pace: Pace,
  key: Int,
  number: Int,
  rider: Int,
) {
  require arrivals.add_up(), suits(arrivals, pace), rider >= arrivals.before(lane, number - 1)
  require key < start_of(arrivals, lane, pace, number) or number > arrivals.slots.size
  decreases arrivals.slots.size + 1 - number
  claim not is_in_time(arrivals, lane, pace, key, rider)

  slot_keys(arrivals, lane, pace, number)
  if number > arrivals.slots.size {
    elapsed = key - slot_length + pace / 2 + rider * pace
    slot = elapsed.floor_div(slot_length) + 1
    mornings.later_slot(arrivals, lane, slot, max(slot, number - 1))
  } else if rider >= arrivals.before(lane, number) {
    later_riders(arrivals, lane, pace, key, number + 1, rider)
  } else {
    in_own_slot(arrivals, lane, pace, key, number, rider)
  }
}

proof fn below_line(crowd: Int, pace: Pace, distance: Int, count: Int, place: Int) {
  spec keys = slot_length - crowd * pace

  require 0 <= crowd <= max_crowd, keys >= 4096, 0 <= distance < keys
  require is_on_line(crowd, pace, distance, count)

  claim 0 <= count <= crowd
  claim (crowd * distance + crowd * (pace / 2) - slot_length / 2 >= place * keys) == (place < count)
}

// Whether just the first `count` riders are in time.
spec fn is_count(arrivals: Arrivals, lane: Lane, pace: Int, key: Int, count: Int) -> Bool {
  every rider in 0..1 << 23 {
    is_in_time(arrivals, lane, pace, key, rider) == (rider < count)
  }
}

proof fn in_slot(arrivals: Arrivals, lane: Lane, pace: Pace, key: Int, number: Int, count: Int) {
  spec crowd = arrivals.crowd(lane, number - 1)
  spec before = arrivals.before(lane, number - 1)
  spec distance = key - start_of(arrivals, lane, pace, number)

  require arrivals.add_up(), suits(arrivals, pace), is_on_line(crowd, pace, distance, count)
  require distance >= 0, key < start_of(arrivals, lane, pace, number + 1)

  claim is_count(arrivals, lane, pace, key, before + count)

  prove every rider in 0..1 << 23 {
    is_in_time(arrivals, lane, pace, key, rider) == (rider < before + count)
  } by {
    below_line(crowd, pace, distance, count, rider - before)
    if rider < before {
      earlier_riders(arrivals, lane, pace, key, number, rider)
    } else if rider >= before + crowd {
      later_riders(arrivals, lane, pace, key, number + 1, rider)
    } else {
      in_own_slot(arrivals, lane, pace, key, number, rider)
    }
  }
}

// A key whose cell is in the table.
proof fn inner_key(table: Table, arrivals: Arrivals, lane: Lane, key: i32, number: Int, word: u32) {
  spec pace = table.pace
  spec distance = key - start_of(arrivals, lane, pace, number)

  require arrivals.add_up(), suits(arrivals, pace), table.has_lines(arrivals.largest_crowd + 1)
  require number >= 0,
    word == word_of(arrivals, lane, number),
    arrivals.before(lane, number - 1) < 1 << 16
  require distance > -4096, key < start_of(arrivals, lane, pace, number + 1)

  claim is_count(arrivals, lane, pace, key, table.count_from(word, key))

  mornings.next_slot(arrivals, lane, number - 2)
  slot_keys(arrivals, lane, pace, number - 1)
  before = arrivals.before(lane, number - 1)
  (earlier, own) = (arrivals.crowd(lane, number - 2), arrivals.crowd(lane, number - 1))
  word_is_read(word, number, before, earlier, own)
  distance_is_right(word, key, pace, number, distance)
  crowd = if distance < 0 { earlier } else { own }
  line_is_right(table, crowd, distance)
  count = table.count_from(word, key) - before
  prove is_on_line(crowd, pace, distance, count)
  if distance < 0 {
    // The earlier slot's line goes on past its end, where the count has grown by its crowd.
    prove is_on_line(crowd, pace, distance + slot_length - crowd * pace, count + crowd)
    in_slot(arrivals, lane, pace, key, number - 1, count + crowd)
  } else {
    in_slot(arrivals, lane, pace, key, number, count)
  }
}

// The table's first and last cells are empty, so they do for any key beyond them.
proof fn outer_key(table: Table, word: u32, key: i32, number: Int, before: Int) {
  require table.has_line(0),
    number >= 0,
    0 <= before < 1 << 16,
    word == packed(number, before, 0, 0)
  claim table.count_from(word, key) == before

  word_is_read(word, number, before, 0, 0)
  distance = distance_into(word, key, table.pace)
  prove crowd_at(word, distance) == 0
  prove lifted_count(distance, slope_of(0, table.pace), intercept_of(0, table.pace)) == lift
}

proof fn any_key(table: Table, arrivals: Arrivals, lane: Lane, key: i32) {
  spec pace = table.pace
  spec word = table.cells[table.cell_at(lane, key)]

  require arrivals.add_up(), suits(arrivals, pace), table.has_lines(arrivals.largest_crowd + 1)
  require table.has_cells(arrivals, lane)

  claim is_count(arrivals, lane, pace, key, table.count_from(word, key))

  last = arrivals.slots.size + 2
  slots_fit(arrivals, lane, pace, last)
  cell = table.cell_at(lane, key) - table.first_cell[lane]
  number = slot_at(arrivals, lane, pace, cell, last + 1)
  mornings.later_slot(arrivals, lane, number - 1, last - 1)
  if key < 0 {
    if number > 0 { cells_rise(arrivals, lane, pace, 0, number) }
    outer_key(table, word, key, 0, 0)
    prove every rider in 0..1 << 23 { not is_in_time(arrivals, lane, pace, key, rider) } by {
      later_riders(arrivals, lane, pace, key, 0, rider)
    }
  } else if number == last {
    total = arrivals.before(lane, last - 1)
    outer_key(table, word, key, last, total)
    prove every rider in 0..1 << 23 {
      is_in_time(arrivals, lane, pace, key, rider) == (rider < total)
    } by {
      if rider < total {
        earlier_riders(arrivals, lane, pace, key, last - 1, rider)
      } else {
        later_riders(arrivals, lane, pace, key, last, rider)
      }
    }
  } else {
    inner_key(table, arrivals, lane, key, number, word)
  }
}

proof fn cells_rise(arrivals: Arrivals, lane: Lane, pace: Pace, number: Int, later: Int) {
  require arrivals.add_up(), suits(arrivals, pace), number < later
  decreases later - number
  claim cell_of(arrivals, lane, pace, number) < cell_of(arrivals, lane, pace, later)

  slots_fit(arrivals, lane, pace, later)
  if number < later - 1 { cells_rise(arrivals, lane, pace, number, later - 1) }
}

proof fn answer_is_right(
  table: Table,
  arrivals: Arrivals,
  opens: Time,
  lane: Lane,
  start: Unloaded,
  boarded: Int,
) {
  spec pace = table.pace

  require arrivals.add_up(), suits(arrivals, pace), table.has_lines(arrivals.largest_crowd + 1)
  require table.has_cells(arrivals, lane), 0 <= boarded < 1 << 16
  require table.origin == opens + pace / 2 - slot_length, table.riders == arrivals.riders

  claim are_in_time(
    arrivals,
    lane,
    pace,
    start - opens - boarded * pace,
    table.answer(lane, start, boarded),
  )

  any_key(table, arrivals, lane, i32(table.key(start, boarded)))
}

proof fn table_is_right(table: Table, arrivals: Arrivals, opens: Time) {
  spec pace = table.pace

  require arrivals.add_up(), suits(arrivals, pace), table.has_lines(arrivals.largest_crowd + 1)
  require every lane in 0..lanes { table.has_cells(arrivals, lane) }
  require table.origin == opens + pace / 2 - slot_length, table.riders == arrivals.riders

  claim table.is_for(arrivals, opens, pace)

  prove every lane in 0..lanes {
    every start in 0..=6 * day {
      every boarded in 0..1 << 16 {
        are_in_time(
          arrivals,
          lane,
          pace,
          start - opens - boarded * pace,
          table.answer(lane, start, boarded),
        )
      }
    }
  } by {
    answer_is_right(table, arrivals, opens, lane, i32(start), boarded)
  }
}
