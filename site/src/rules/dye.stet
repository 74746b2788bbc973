// The dye that's on a floor, as it falls, runs and gathers over time.
import random { Rng }
import vectors { Vec3 }
import ./floor { Floor }
import ./puddles { Puddle }
import ./trickle { Ending, Place, Trail }

pub const seconds_to_fall = 0.3

const seconds_to_fill = 1.0
const seconds_of_flooding = 1.4
const flood_drops_per_tile = 14
const most_stains = 600

// These are in tile sides, and tile sides a second.
const streak_length = 0.45
const speed = 1.9

// A drop lands when its age reaches 0. `length` is that of its whole trail.
pub data Drop { trail: Trail, length: F64, age: F64, pour: Int }

// A pool starts to fill when its age reaches 0.
pub data Pool { puddle: Puddle, age: F64 }

pub type Dye {
  floor: Floor,
  puddles: List<Puddle>,
  rng: Rng = random.new(0),
  latest_pour: Int = 0,
  pub readonly drops: List<Drop> = [],
  pub readonly pools: List<Pool> = [],
  pub readonly stains: List<Trail> = [],
  // How the latest pour has ended. It has only found the drain if every drop of it has so far.
  pub readonly latest_ending: Ending? = none,
}

pub fn Dye.new(floor: Floor) -> Dye { Dye { floor, puddles: puddles.find(floor) } }

pub fn Pool.fullness(self) -> F64 { (@age / seconds_to_fill).clamp(0.0, 1.0) }

pub fn Dye.full_puddles(self) -> List<Puddle> {
  @pools.filter(pool => pool.fullness() == 1.0).map(pool => pool.puddle)
}

pub fn Dye.is_moving(self) -> Bool {
  not @drops.is_empty() or @pools.any(pool => pool.fullness() < 1.0)
}

// Lets one drop fall on a tile. It lands just at `place` if `scatter` is 0, and anywhere on the
// tile if that's 1. All the drops of one `pour` have the same number.
pub fn Dye.drip(edit self, place: Place, scatter: F64, delay: F64 = 0.0, pour: Int = 0) {
  if pour != @latest_pour { @latest_ending = none }
  @latest_pour = pour
  (a, b) = (@rng.float(), @rng.float())
  var landing = place
  for i, weight in [min(a, b), (a - b).abs(), 1.0 - max(a, b)] {
    landing.weights[i] += (weight - place.weights[i]) * scatter
  }

  trail = trickle.follow(@floor, landing)
  var length = 0.0
  for i in 1..trail.points.size { length += leg_length(trail, i) }

  @drops.push(Drop { trail, length, age: -seconds_to_fall - delay, pour })
}

// A flood fills every puddle, even one so small that the drops happen to miss it.
pub fn Dye.flood(edit self) {
  for cell in @floor.tiles.keys() {
    for _ in 0..flood_drops_per_tile {
      delay = @rng.float() * seconds_of_flooding
      @drip(Place { cell }, 1.0, delay: delay)
    }
  }

  @pools = @puddles.map(puddle => Pool { puddle, age: -seconds_of_flooding / 2.0 })
}

pub fn Dye.advance(edit self, seconds: F64) {
  for edit pool in @pools { pool.age += seconds }
  for drop in replace(edit @drops, []) {
    age = drop.age + seconds
    if drop.age * speed < drop.length <= age * speed { @arrive(drop.trail.ending, drop.pour) }
    if age * speed < drop.length + streak_length {
      @drops.push(Drop { ..drop, age })
    } else {
      @stains.push(drop.trail)
    }
  }

  @stains.remove_range(0, max(0, @stains.size - most_stains))
}

fn Dye.arrive(edit self, ending: Ending, pour: Int) {
  if pour == @latest_pour and (ending != :drain or @latest_ending is none) {
    @latest_ending = ending
  }

  :rest(spot) = ending else return
  if @pools.any(pool => pool.puddle.bed.has(spot)) { return }
  puddle = @puddles.first_where(puddle => puddle.bed.has(spot))
    else panic("a drop came to rest outside every puddle")
  @pools.push(Pool { puddle, age: 0.0 })
}

// The part of its trail that the drop is running along now.
pub fn Drop.streak(self) -> List<Vec3<F64>> {
  stretch(@trail, @age * speed - streak_length, @age * speed)
}

// All of its trail that the drop has wetted so far.
pub fn Drop.stain(self) -> List<Vec3<F64>> { stretch(@trail, 0.0, @age * speed) }

// The part of a trail that lies between two distances from its start.
fn stretch(trail: Trail, from: F64, to: F64) -> List<Vec3<F64>> {
  var points = List<Vec3<F64>>(), start = 0.0
  for i in 1..trail.points.size {
    (a, b, length) = (trail.points[i - 1], trail.points[i], leg_length(trail, i))
    if from < start + length and start < to {
      if points.is_empty() { points.push(a.mix(b, max(0.0, (from - start) / length))) }
      points.push(a.mix(b, min(1.0, (to - start) / length)))
    }

    start += length
  }

  points
}

fn leg_length(trail: Trail, end: Int) -> F64 {
  (trail.points[end] - trail.points[end - 1]).xy().length()
}
