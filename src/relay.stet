// Plays many runs through one march. Each lane has a beach, a storm and an hour of its own, and
// takes up another run as soon as its last is over, so that no lane idles while there's work.
import ./climate { Brief }
import ./run { Hour, Run }
import ./runup { Water }
import ./stretch { Stretch }
import ./site { Site }
import ./storm { Seas, Storm }
import ./waves { Forcing, Sea, Tile, lanes }

// A run that's under way.
pub type Leg {
  pub readonly site: Size,
  pub readonly storm: Size,
  pub readonly run: Run,
  pub readonly hours: [Brief],
  stretch: read Stretch,
  first_hour: Hour,
  seas: read Seas,
}
  claim identical(@stretch, @run.stretch)

pub fn Leg.new(sites: [Site], storms: [Storm], site: Size, storm: Size) -> Leg {
  place = sites[site]
  event = storms[storm]
  Leg {
    site,
    storm,
    run: Run.new(place.stretch, event),
    stretch: place.stretch,
    first_hour: event.first_hour,
    seas: place.climate.seas[storm],
    hours: place.climate.hours[storm],
  }
}

pub fn Leg.hours_played(self) -> Int { @run.next_hour - @first_hour }

// The rest of the forecast, or nothing once the run has failed.
pub fn Leg.hours_left(self) -> [Brief] {
  if @run.failure is none { @hours[@hours_played()..] } else { [] }
}

// Passes the next hours for as long as the water is sure to stay below `floor`.
pub inline fn Leg.pass_quiet_hours(edit self, site: Site, floor: F64) {
  site.pass_quiet_hours(edit @run, @hours_left(), floor)
}

pub fn Leg.pass_the_rest(edit self) { @run.pass(@hours_left().size) }

pub type Relay {
  tile: Tile = Tile.new(),
  // by lane. An idle lane keeps its last one, whose beach is still in the tile.
  legs: List<Leg> = [],
  idle: List<Size> = [],
  is_busy: [Bool; lanes] = [false; lanes],
}

pub fn Relay.new() -> Relay { Relay {} }

pub fn Relay.is_full(self) -> Bool { @legs.size == lanes and @idle.is_empty() }
pub fn Relay.is_empty(self) -> Bool { @idle.size == @legs.size }

// The lane that the next leg will get.
pub fn Relay.next_lane(self) -> Size { @idle.last() else @legs.size }

// The leg's next hour has to be one that needs a march.
pub fn Relay.add(edit self, leg: Leg) {
  from leg
  require not @is_full()

  lane = @idle.pop() else @legs.size
  if lane == @legs.size or @legs[lane].site != leg.site { @tile.place(lane, leg.stretch.beach) }

  if lane == @legs.size { @legs.push(leg) } else { @legs[lane] = leg }
  @is_busy[lane] = true
}

// Plays an hour of each leg. `goes_on` is then given its lane, and says if it needs another march.
pub fn Relay.play_hour(edit self, goes_on: fn(Size, edit Leg) -> Bool) {
  @advance()
  for lane, edit leg in @legs {
    if @is_busy[lane] and not goes_on(lane, edit leg) {
      @is_busy[lane] = false
      @idle.push(lane)
    }
  }
}

// Each step has its own loop, so that one lane's divisions and roots don't hold up the next lane's.
simd fn Relay.advance(edit self) {
  var forcing = Forcing.new(), slope = [0.0; lanes]
  var level = [0.0; lanes], height = [0.0; lanes], period = [0.0; lanes]
  for k, leg in @legs {
    if not @is_busy[k] { continue }
    sea = leg.seas.at(leg.hours_played())
    forcing.set(k, sea, leg.run.budget.beach_fill())
    (level[k], height[k], period[k]) = (sea.level, sea.height, sea.period)
    slope[k] = leg.stretch.beach.slope
  }

  shore = @tile.march(forcing)
  var mean = [0.0; lanes], reach = [0.0; lanes]
  for k in 0..lanes {
    sea = Sea { level: level[k], height: height[k], period: period[k] }
    water = runup.water_at_shore(sea, shore.surf(k), slope[k])
    (mean[k], reach[k]) = (water.mean, water.reach)
  }

  for k, edit leg in @legs {
    if not @is_busy[k] { continue }
    leg.run.advance(
      leg.stretch,
      shore.arrival(k),
      Water { mean: mean[k], reach: reach[k] },
      period[k],
    )
  }
}
