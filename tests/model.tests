// Compares a pool, as a user sees it, with a plain list of rows that's written from the spec.
import dense_pool { DeadHandle, Handle, NoSuchPosition, Pool, Report, Share }
import random

data Columns {
  id: List<Int>,
  small: List<u8>,
  speed: List<F32>,
  is_odd: List<Bool>,
  name: List<Text>,
}

// An entry's id is never used again. Its other values come from `value`, which a step can change.
data Row { id: Int, value: Int, is_marked: Bool = false }

fn columns_of(rows: [Row]) -> Columns {
  Columns {
    id: rows.map(row => row.id),
    small: rows.map(row => u8.wrap(row.value)),
    speed: rows.map(row => F32(row.value)),
    is_odd: rows.map(row => row.value % 2 == 1),
    name: rows.map(row => "{row.value}"),
  }
}

data World {
  pool: Pool<Columns>,
  percent: u32,
  rows: List<Row> = [],
  next_id: Int = 0,
  held: Map<Handle<Columns>, Int> = Map(),  // Every handle ever taken, and its entry's id.
}

type Step =
  | append(u8)
  | mark(u16)
  | mark_multiples(u8)
  | hold(u16)
  | mark_held(u16)
  | rewrite(u16, u8)
  | sweep_if_due
  | sweep
  | sweep_if_due_with_report
  | sweep_with_report
  | trim

fn World.position_of(self, id: Int) -> Int? {
  @rows.find_where(row => row.id == id and not row.is_marked)
}

// Marks the model's rows that pass the test, and returns how many weren't marked before.
fn World.mark_rows(edit self, is_dead: fn(Int) -> Bool) -> Int {
  var count = 0
  for edit row in @rows {
    if is_dead(row.id) and not row.is_marked {
      row.is_marked = true
      count += 1
    }
  }

  count
}

fn World.sweep_rows(edit self) -> Columns {
  removed = @rows.filter(row => row.is_marked)
  @rows.retain(row => not row.is_marked)
  columns_of(removed)
}

fn World.is_due(self) -> Bool {
  @rows.count(row => row.is_marked) * 100 > @rows.size * @percent
}

// Sweeps the model, and compares what that did with what the pool's sweep returned.
fn World.follow_report(edit self, swept: (Columns, Report<Columns>)) {
  (removed, report) = swept
  before = copy @rows
  expect removed == @sweep_rows()
  expect (report.size_before(), report.size_after()) == (before.size, @rows.size)
  expect report.removed_positions().map(at => before[at].id) == removed.id
  for position, row in before {
    match report.fate(position) {
      :kept(at) => expect @rows[at].id == row.id
      :removed(place) => expect removed.id[place] == row.id
    }
  }

  expect report.fate(before.size) fails NoSuchPosition { .. }

  var dead = List<DeadHandle<Columns>>()
  for place, id in removed.id {
    for handle, held_id in @held {
      if held_id == id { dead.push(DeadHandle { handle, place }) }
    }
  }

  expect report.dead_handles() == dead

  var outside = columns_of(before)
  expect report.squeeze(edit outside) == removed and outside == columns_of(@rows)

  // There's a link to each entry, in reverse order.
  targets = before.reversed()
  var links = List.filled_by(before.size, n => before.size - 1 - n)
  expect report.relink(edit links, -1).map(index => targets[index])
    == targets.filter(row => row.is_marked)
  expect links == targets.map(row => @position_of(row.id) else -1)
}

fn World.take_step(edit self, step: Step) {
  match step {
    :append(count) => {
      new_rows = List.filled_by(count, n => Row { id: @next_id + n, value: @next_id + n })
      expect @pool.append(columns_of(new_rows)) == @rows.size
      @rows.extend(new_rows)
      @next_id += count
    }
    :mark(pick) => if not @rows.is_empty() {
      position = Int(pick) % @rows.size
      chosen = @rows[position].id
      expect Int(@pool.mark(position)) == @mark_rows(id => id == chosen)
    }
    :mark_multiples(n) => {
      divisor = Int(n % 16) + 1
      count = @pool.mark_where((lists, position) => lists.id[position] % divisor == 0)
      expect count == @mark_rows(id => id % divisor == 0)
    }
    :hold(pick) => if not @rows.is_empty() {
      position = Int(pick) % @rows.size
      id = @rows[position].id
      expect @held.get_or_insert(@pool.handle_at(position), id) == id
    }
    :mark_held(pick) => if not @held.is_empty() {
      handle = @held.keys()[Int(pick) % @held.size]
      chosen = @held.get(handle) else panic("it's one of the keys")
      expect Int(@pool.mark_handle(handle)) == @mark_rows(id => id == chosen)
    }
    :rewrite(pick, value) => if not @rows.is_empty() {
      position = Int(pick) % @rows.size
      @rows[position].value = value
      @pool.lists.small[position] = value
      @pool.lists.speed[position] = F32(value)
      @pool.lists.is_odd[position] = value % 2 == 1
      @pool.lists.name[position] = "{value}"
    }
    :sweep_if_due => expect @pool.sweep_if_due()
      == if @is_due() { some(@sweep_rows()) } else { none }
    :sweep => expect @pool.sweep() == @sweep_rows()
    :sweep_if_due_with_report => {
      swept = @pool.sweep_if_due_with_report()
      expect (swept is not none) == @is_due()
      if swept is some(both) { @follow_report(both) }
    }
    :sweep_with_report => @follow_report(@pool.sweep_with_report())
    :trim => @pool.trim()
  }

  @expect_agreement()
}

fn World.expect_agreement(self) {
  expect @pool.lists == columns_of(@rows)
  expect @pool.hole_count() == @rows.count(row => row.is_marked)
  expect List.filled_by(@pool.size(), at => @pool.is_marked(at)) == @rows.map(row => row.is_marked)
  expect @held.all((handle, id) => @pool.find(handle) == @position_of(id))
}

fn new_world(percent: u32) -> World {
  World { pool: Pool(columns_of([]), Share.percent(percent)), percent }
}

type Percent = u32 where it <= 100
type Steps = List<Step> where it.size <= 40

test "a pool agrees with a plain list of rows" (percent: Percent, steps: Steps) {
  var world = new_world(percent)
  for step in steps { world.take_step(step) }
}

// Generated steps seldom go on for long enough to reuse a slot several times.
test "it still agrees after many rounds of births, handles and deaths" {
  var world = new_world(20), rng = random.new(1)
  sweep: Step = each(:sweep_if_due, :sweep_if_due_with_report)
  trims = each(false, true)
  for _ in 0..30 {
    world.take_step(:append(u8(rng.below(70))))
    for _ in 0..6 { world.take_step(:hold(u16(rng.below(1000)))) }
    world.take_step(:mark_held(u16(rng.below(1000))))
    world.take_step(:mark_multiples(u8(rng.below(16))))
    world.take_step(sweep)
    if trims { world.take_step(:trim) }
  }
}

// Another pool's handles find nothing here, mark nothing, and aren't among this pool's own.
fn World.expect_no_handles_of(edit self, other: World) {
  for handle, _ in other.held {
    expect @pool.find(handle) is none and not @pool.mark_handle(handle) and not @held.has(handle)
  }

  @expect_agreement()
}

// Pools are most alike when they take the same steps.
type Turn = first(Step) | second(Step) | both(Step)
type Turns = List<Turn> where it.size <= 20

test "a handle is gone in a pool that was made separately" (percent: Percent, turns: Turns) {
  var first = new_world(percent), second = new_world(percent)
  for turn in turns {
    if turn is :first(step) | :both(step) { first.take_step(step) }
    if turn is :second(step) | :both(step) { second.take_step(step) }
    first.expect_no_handles_of(second)
    second.expect_no_handles_of(first)
  }
}
