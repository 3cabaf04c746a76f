const cell_count = 4  // With so few, random accesses often meet at one cell.

type Cell = Int where 0 <= it < cell_count
type Event = enter | leave | load(Cell) | store(Cell) | allocate | load_newest | work(u8) | renumber

// Returns a meter whose cells were made by a call that has ended.
fn meter_with_cells() -> Meter<u16> {
  var meter = Meter<u16>.new()
  meter.enter(0)
  meter.allocate(cell_count)
  _ = meter.leave(0)
  meter
}

test "rereading a cell adds nothing" {
  var meter = meter_with_cells()
  meter.enter(0)
  for cell in [0, 1, 0, 0, 1] { meter.read(cell) }
  expect meter.leave(0).size == 2
}

test "a cell is input only if it's read before it's written" {
  var meter = meter_with_cells()
  meter.enter(0)
  meter.write(0)
  meter.read(0)
  meter.read(1)
  meter.write(1)
  meter.read(1)
  expect meter.leave(0).size == 1
}

test "what a caller wrote is input to each of its callees, but not to itself" {
  var meter = meter_with_cells()
  meter.enter(0)
  meter.write(0)
  for _ in 0..2 {
    meter.enter(0)
    meter.read(0)
    meter.read(1)
    expect meter.leave(0).size == 2
  }

  expect meter.leave(0).size == 1
}

test "what a callee wrote isn't input to its caller" {
  var meter = meter_with_cells()
  meter.enter(0)
  meter.enter(0)
  meter.write(0)
  _ = meter.leave(0)
  meter.read(0)
  expect meter.leave(0).size == 0
}

test "a caller's cost has its callees' once" {
  var meter = Meter<u16>.new()
  meter.enter(0)
  meter.enter(1)
  meter.enter(11)
  expect meter.leave(111) == Measurement { size: 0, cost: 100, own_cost: 100 }
  expect meter.leave(111) == Measurement { size: 0, cost: 110, own_cost: 10 }
  expect meter.leave(111) == Measurement { size: 0, cost: 111, own_cost: 1 }
}

// The slow model: every open call keeps its own sets, and hears of every event.
type SlowCall {
  inputs: Set<Int> = Set(),
  written: Set<Int> = Set(),
  cost: Int = 0,
  own_cost: Int = 0,
}

fn expect_same_measurements(events: [Event]) {
  var meter = meter_with_cells(), open = List<SlowCall>(), cells = cell_count, now = 0
  for event in events + List.filled(events.size, Event.leave) {
    if open.is_empty() and event is not :enter { continue }
    match event {
      :enter => {
        meter.enter(now)
        open.push(SlowCall {})
      }
      :leave => {
        call = open.pop() else panic("a call is open")
        expect meter.leave(now)
          == Measurement { size: call.inputs.size, cost: call.cost, own_cost: call.own_cost }
      }
      :load(_) | :load_newest => {
        cell: Int = if event is :load(chosen) { chosen } else { cells - 1 }
        meter.read(cell)
        for edit call in open {
          if not call.written.has(cell) { call.inputs.add(cell) }
        }
      }
      :store(cell) => {
        meter.write(cell)
        for edit call in open { call.written.add(cell) }
      }
      :allocate => {
        meter.allocate(1)
        for edit call in open { call.written.add(cells) }
        cells += 1
      }
      :renumber => meter.renumber()
      :work(steps) => {
        now += steps
        for edit call in open { call.cost += steps }
        open[open.size - 1].own_cost += steps
      }
    }
  }
}

test "the meter agrees with a set for each call" (events: List<Event>) {
  expect_same_measurements([Event.enter, :enter] + events)
}

test "the meter agrees with sets on every short run over one cell" {
  choices: [Event; 4] = [:enter, :leave, :load(0), :store(0)]
  for run in 0..1 << 14 {
    expect_same_measurements([Event.enter] + List.filled_by(7, i => choices[(run >> (2 * i)) & 3]))
  }
}

type Span = Int where 1 <= it <= 200
type Sweep = enter | leave | load(u8, Span) | store(u8, Span)

test "a sweep measures the same as its cells do one at a time" (sweeps: List<Sweep>) {
  var swept = Meter<u16>.new(), depth = 1
  swept.enter(0)
  swept.allocate(1500)
  var single = copy swept
  for sweep in [Sweep.enter, :enter] + sweeps + List.filled(sweeps.size + 3, Sweep.leave) {
    match sweep {
      :enter => {
        swept.enter(0)
        single.enter(0)
        depth += 1
      }
      :leave => {
        expect swept.leave(0) == single.leave(0)
        depth -= 1
        if depth == 0 { return }
      }
      :load(choice, count) | :store(choice, count) => {
        cells = Line { start: 600 + Int(choice), step: [1, -1, 2, -3][choice % 4] }
        if sweep is :load(_, _) {
          swept.read_all(cells, count)
          for pass in 0..count { single.read(cells.at(pass)) }
        } else {
          swept.write_all(cells, count)
          for pass in 0..count { single.write(cells.at(pass)) }
        }

        expect swept.stamps == single.stamps
      }
    }
  }
}
