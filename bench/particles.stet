// A game's particle pool, and then a simulation that's five times as large. Each prints a checksum
// of everything that the pool told it, and logs where its time went.
import dense_pool { Handle, Pool, Share }
import random

data Color { red: F32, green: F32, blue: F32 }

data Particles {
  x: List<F32>,
  y: List<F32>,
  z: List<F32>,
  speed_x: List<F32>,
  speed_y: List<F32>,
  speed_z: List<F32>,
  life: List<u16>,
  kind: List<u8>,
  glows: List<Bool>,
  id: List<Int>,
  color: List<Color>,
}

// One entry in `handle_every` gets a handle. The handles are kept in `groups` lists, and each step
// looks up one of those.
data Load { name: Text, steps: Size, scale: Size, handle_every: Size, groups: Size }

type Part = spawn | append | hold | mark_where | mark_some | look_up | walk | sweep | read_removed

data Game {
  load: Load,
  pool: Pool<Particles>,
  held: List<List<Handle<Particles>>>,
  rng: random.Rng = random.new(1),
  next_id: Int = 0,
  checksum: Int = 0,
  spent: List<Duration> = Part.all.map(_ => 0s),
  last_lap: MonotonicTime,
}

fn particles(first_id: Int, take life: List<u16>) -> Particles {
  count = life.size
  Particles {
    x: List.filled(count, F32(0)),
    y: List.filled(count, F32(1)),
    z: List.filled(count, F32(2)),
    speed_x: life.map(steps => F32(steps) * 0.25),
    speed_y: life.map(steps => 50.0 - F32(steps)),
    speed_z: List.filled(count, F32(0.5)),
    kind: life.map(steps => u8(steps % 8)),
    glows: life.map(steps => steps > 50),
    id: List.filled_by(count, n => first_id + n),
    color: life.map(steps => Color { red: F32(steps), green: 0.5, blue: 0.25 }),
    life,
  }
}

// Charges the time since the last lap to this part of the step.
fn Game.lap(edit self, part: Part) {
  now = Clock.monotonic()
  @spent[Int(part)] += now - @last_lap
  @last_lap = now
}

fn Game.add_burst(edit self, take life: List<u16>) {
  count = life.size
  burst = particles(@next_id, life)
  @lap(:spawn)
  first = @pool.append(burst)
  @lap(:append)

  edit group = @held[@rng.below(@load.groups)]
  var offset = (-@next_id).floor_mod(@load.handle_every)
  while offset < count {
    group.push(@pool.handle_at(first + offset))
    offset += @load.handle_every
  }

  @next_id += count
  @lap(:hold)
}

fn Game.spawn(edit self, total: Size, draw_life: fn(edit random.Rng) -> Int) {
  var left: Int = total
  while left > 0 {
    count = min(left, 1 + @rng.below(500))
    @add_burst(List.filled_by(count, _ => u16(draw_life(edit @rng))))
    left -= count
  }
}

// Drops the handles that are gone, and returns the sum of the others' positions.
fn look_up(pool: Pool<Particles>, edit held: List<Handle<Particles>>) -> Int {
  var total = 0
  held.retain(handle => {
    position = pool.find(handle) else return false
    total += position
    true
  })

  total
}

fn fly(edit pool: Pool<Particles>) {
  for at in 0..pool.size() {
    if pool.is_marked(at) { continue }
    pool.lists.x[at] += pool.lists.speed_x[at]
    pool.lists.y[at] += pool.lists.speed_y[at]
    pool.lists.z[at] += pool.lists.speed_z[at]
    pool.lists.life[at] -= 1
  }
}

fn digest(lists: Particles) -> Int {
  var total = 0
  for at in 0..lists.id.size {
    total += lists.id[at] + lists.kind[at] + Int(lists.glows[at]) + lists.life[at]
    total += Int(lists.x[at] + lists.y[at] + lists.z[at] > lists.color[at].red)
  }

  total
}

fn Game.note(edit self, answer: Int) { @checksum = @checksum *% 31 +% answer }

fn Game.step(edit self, number: Size) {
  @spawn(4000 * @load.scale, (edit rng) => 1 + rng.below(100))

  @note(@pool.mark_where((lists, at) => lists.life[at] == 0))
  @lap(:mark_where)

  group = number % @load.groups
  for _ in 0..100 * @load.scale {
    @pool.mark(@rng.below(@pool.size()))
    if @rng.choice(@held[group]) is some(handle) { @pool.mark_handle(handle) }
  }

  @lap(:mark_some)
  @note(look_up(@pool, edit @held[group]))
  @lap(:look_up)
  fly(edit @pool)
  @lap(:walk)
  removed = @pool.sweep_if_due()
  @lap(:sweep)
  if removed is some(lists) { @note(digest(lists)) }
  @lap(:read_removed)
}

fn run(load: Load) {
  start = Clock.monotonic()
  pool = Pool(particles(0, []), Share.percent(10))
  var game = Game { load, pool, held: List.filled(load.groups, []), last_lap: start }

  // The shorter of two lives is how long a particle has left in a game that's well under way.
  game.spawn(200_000 * load.scale, (edit rng) => min(rng.below(100), rng.below(100)))
  for number in 0..load.steps { game.step(number) }
  game.note(digest(game.pool.lists))

  Console.print("{load.name}: {game.pool.live_count()} live, checksum {game.checksum}")
  parts = Part.all.map(part => "{part.name} {game.spent[Int(part)].ms()}")
  Log.line("{(Clock.monotonic() - start).ms()} ms: {parts.join(", ")}")
}

fn main() {
  run(Load { name: "game", steps: 5000, scale: 1, handle_every: 10, groups: 1 })
  run(Load { name: "simulation", steps: 300, scale: 5, handle_every: 1, groups: 10 })
}
