// Made-up races whose true times are known exactly, taken from the marks to the planned copies.
import random
import zone
import ./album { Album, Folder, Original }
import ./fit { Setup }
import ./marks { Mark, Reading }
import ./moments { Side, Tie }
import ./placing
import ./samples { start_ms, unstamped }
import ./solution
import ./timeline
import ./units { Millis }

const lap_count = 4

// A clock shows `start` at the gun, and counts `per_lap` milliseconds in each lap.
data LapClock { start: Int, per_lap: Int }

// A lap is a whole number of true seconds. The last of the clocks is the true one.
data ExactRace { lap_ms: Int, clocks: List<LapClock>, marks: List<Mark> = [] }

// Some clocks are decades off, and some stamp only whole seconds. The loosely tied ones, which come
// last, drift little. If theirs went unmeasured, it could leave no room within the tolerance.
fn ExactRace.drawn(edit rng: random.Rng, settled_count: Int, loose_count: Int) -> ExactRace {
  lap_ms = 1_000 * rng.between(900, 3_600)
  clocks = List.filled_by(settled_count + loose_count, camera => {
    step = if rng.chance(0.5) { 1_000 } else { 1 }
    most_ahead = if rng.chance(0.2) { 2_000_000_000_000 } else { 4_000_000 }
    most_gain = lap_ms * (if camera < settled_count { 25 } else { 2 }) / 3_600
    LapClock {
      start: start_ms + rng.between(-most_ahead, most_ahead) / step * step,
      per_lap: lap_ms + rng.between(-most_gain, most_gain) / step * step,
    }
  })

  ExactRace { lap_ms, clocks: clocks + [LapClock { start: start_ms, per_lap: lap_ms }] }
}

fn ExactRace.true_clock(self) -> Size { @clocks.size - 1 }

fn ExactRace.reading(self, clock: Size, lap: Int, late_ms: Int = 0) -> Reading {
  Reading { clock, shown: Millis(@clocks[clock].start + lap * @clocks[clock].per_lap + late_ms) }
}

fn ExactRace.true_time(self, reading: Reading) -> Int {
  clock = @clocks[reading.clock]
  start_ms + ((reading.shown - clock.start) * @lap_ms).floor_div(clock.per_lap)
}

fn ExactRace.mark(edit self, first: Reading, second: Reading) {
  @marks.push(Mark { line: @marks.size + 1, first, second })
}

fn ExactRace.same(edit self, camera: Size, other: Size, lap: Int) {
  @mark(@reading(camera, lap), @reading(other, lap))
}

// Returns the true clock, or a camera before this one.
fn ExactRace.clock_before(self, edit rng: random.Rng, camera: Size) -> Size {
  other = rng.below(camera + 1)
  if other == camera { @true_clock() } else { other }
}

// Settles the first cameras exactly. Each has an early and a late mark, and maybe more, or else the
// first two have just one true time each, and need each other.
fn ExactRace.settle(edit self, edit rng: random.Rng, count: Size) {
  is_joint = count >= 2 and rng.chance(0.3)
  if is_joint {
    @same(0, @true_clock(), 0)
    @same(1, @true_clock(), lap_count)
    for lap in [1, 3] { @same(0, 1, lap) }
  }

  for camera in (if is_joint { 2 } else { 0 })..count {
    for lap in 0..=lap_count {
      if lap == 0 or lap == lap_count or rng.chance(0.2) {
        @same(camera, @clock_before(edit rng, camera), lap)
      }
    }
  }
}

// Ties a camera to just one other clock, by marks that are a little off. Those say nothing about
// the other clock. If they're minutes apart, they don't show this camera's drift either.
fn ExactRace.tie_loosely(edit self, edit rng: random.Rng, camera: Size) {
  other = @clock_before(edit rng, camera)
  are_close = rng.chance(0.5)
  for i in 0..rng.between(1, lap_count + 1) {
    (lap, late_ms) = if are_close { (1, 30_000 * i) } else { (i, 0) }
    @mark(@reading(camera, lap, late_ms + rng.between(-400, 400)), @reading(other, lap, late_ms))
  }
}

// Each camera takes a picture as each lap ends, and just before and after. Its card may also have
// pictures from other days, anywhere from a night to years away.
fn ExactRace.album(self, edit rng: random.Rng) -> Album {
  Album.of(List.filled_by(@true_clock(), camera => {
    var originals = List<Original>()
    for lap in 0..=lap_count {
      for late_ms in [-1_000, -1, 0, 1, 1_000] {
        modified = @reading(camera, lap, late_ms).shown
        originals.push(unstamped("{originals.size}", modified))
      }
    }

    for _ in 0..rng.below(4) {
      away_ms = rng.between(9, if rng.chance(0.5) { 48 } else { 100_000 }) * 3_600_000
      (lap, late_ms) = if rng.chance(0.5) { (0, -away_ms) } else { (lap_count, away_ms) }
      modified = @reading(camera, lap, late_ms).shown
      originals.push(unstamped("{originals.size}", modified))
    }

    Folder { name: "{camera}", originals }
  }))
}

// Returns the marks by their pictures, but for the loose ones, which name none of the album's.
fn ExactRace.ties(self, album: Album) -> List<Tie> {
  @marks.filter_map(mark => {
    other = if mark.second.clock == @true_clock() {
      Side.true_time(mark.second.shown)
    } else {
      Side.picture(try album.pictures.find_where(picture => picture.reading == mark.second))
    }

    Tie { picture: try album.pictures.find_where(picture => picture.reading == mark.first), other }
  })
}

fn check_exact_race(seed: u32) {
  var rng = random.new(seed)
  settled_count = rng.between(1, 4)
  var race = ExactRace.drawn(edit rng, settled_count, loose_count: rng.below(3))
  race.settle(edit rng, settled_count)
  for camera in settled_count..race.true_clock() { race.tie_loosely(edit rng, camera) }
  rng.shuffle(edit race.marks)

  album = race.album(edit rng)
  outings = album.cameras.map(camera => camera.outings)
  setup = Setup { outings, tolerance_ms: 2_000, max_drift: 30 }
  utc = zone.parse_posix("UTC0") else panic("it's valid")
  solved = solution.solve(setup, race.marks)
  shots = placing.shots_of(album, solved.clocks.exact)
  times = placing.place(shots, race.ties(album), setup.tolerance_ms)
  for planned in timeline.plan(album, times, utc) {
    reading = album.pictures[planned.picture].reading
    if reading.clock >= settled_count { continue }
    expect planned.modified == race.true_time(reading)
    second = Moment.from_seconds(race.true_time(reading).floor_div(1_000))
    expect planned.name.contains(utc.format("_%Y-%m-%d_%H-%M-%S_", second))
  }
}

test "a clock that the marks settle exactly gives each picture its exact time" {
  for seed in 0..1_000 { check_exact_race(u32(seed)) }
}
