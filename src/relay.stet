// Plays many runs through one march. Each lane has a beach, a storm and an hour of its own, and
// takes up another run as soon as its last is over, so that no lane idles while there's work.
import ./climate { Brief }
import ./outlook { Outlook }
import ./plain_march
import ./run { Hour, Run }
import ./runup { Water }
import ./stretch { Stretch }
import ./site { Site }
import ./storm { Seas, Storm }
import ./waves { Arrival, Forcing, Sea, Tile, lanes }

// A run that's under way.
pub type Leg {
  pub readonly site: Size,
  pub readonly storm: Size,
  pub readonly run: Run,
  pub readonly hours: [Brief],
  stretch: read Stretch,
  first_hour: Hour,
  seas: read Seas,
}
  claim identical(@stretch, @run.stretch) and @first_hour == @run.storm.first_hour
  claim identical(@seas, @run.forecast()) and @hours.size == @seas.size()

pub spec fn Leg.is_at(self, site: Site) -> Bool {
  site.has(@run, @storm) and @hours == site.climate.hours[@storm]
}

// Whether this is the same run as `earlier`, however far it has got.
pub spec fn Leg.follows(self, earlier: Leg) -> Bool {
  @site == earlier.site
    and @storm == earlier.storm
    and @hours == earlier.hours
    and @run.is_of(earlier.run.stretch, earlier.run.storm)
}

pub fn Leg.new(sites: [Site], storms: [Storm], site: Size, storm: Size) -> Leg {
  proved require site < sites.size and identical(sites[site].climate.storms, storms)

  claim result.site == site and result.storm == storm and result.is_at(sites[site])

  place = sites[site]
  event = storms[storm]
  Leg {
    site,
    storm,
    run: Run.new(place.stretch, event),
    stretch: place.stretch,
    first_hour: event.first_hour,
    seas: place.climate.seas[storm],
    hours: place.climate.hours[storm],
  }
}

pub fn Leg.hours_played(self) -> Int { @run.next_hour - @first_hour }

// The rest of the forecast, or nothing once the run has failed.
pub fn Leg.hours_left(self) -> [Brief] {
  claim result.is_empty() == @run.is_over()

  if @run.failure is none { @hours[@hours_played()..] } else { [] }
}

// Passes the next hours for as long as the water is sure to stay below `floor`.
pub inline fn Leg.pass_quiet_hours(edit self, site: Site, floor: F64) {
  proved require @is_at(site)

  claim @follows(old self)

  site.pass_quiet_hours(edit @run, @storm, @hours_left(), floor)
}

// Passes all the hours that are left, if their outlook spares the dune.
pub inline fn Leg.pass_if_spared(edit self, site: Site, outlook: Outlook, clearance: F64) {
  require @run.failure is none
  proved require @is_at(site) and outlook.covers(site, @hours_left())

  claim @follows(old self)

  left = @hours_left()
  if outlook.spares(site, @run, left, clearance) { @run.pass(left.size, site, @storm) }
}

inline fn Leg.advance(edit self, arrival: Arrival, water: Water, period: F64) {
  proved require @run.is_due(arrival, water, period)

  claim @follows(old self)

  @run.advance(@stretch, arrival, water, period)
}

pub type Relay {
  tile: Tile = Tile.new(),
  // by lane. An idle lane keeps its last one, whose beach is still in the tile.
  pub readonly legs: List<Leg> = [],
  idle: List<Size> = [],
  pub readonly is_busy: [Bool; lanes] = [false; lanes],
}
  claim @legs.size <= lanes and @idle.all_distinct(lane => lane)
  claim every lane in @idle { lane < @legs.size and not @is_busy[lane] }
  claim every lane in @legs.size..lanes { not @is_busy[lane] }

pub spec fn Relay.is_playing(self, lane: Int) -> Bool { 0 <= lane < lanes and @is_busy[lane] }

// Whether each lane has its leg's beach, and each leg is of the site that it names.
pub spec fn Relay.is_among(self, sites: [Site]) -> Bool {
  @has_each_beach() and every leg in @legs { leg.site < sites.size and leg.is_at(sites[leg.site]) }
}

spec fn Relay.has_each_beach(self) -> Bool {
  every lane, leg in @legs {
    identical(@tile.grounds[lane], leg.stretch.beach.nodes) and leg.stretch.beach.nodes.size > 0
  }
}

pub spec fn Relay.carries(self, site: Int, storm: Int) -> Bool {
  any lane, leg in @legs {
    @is_playing(lane) and leg.site == site and leg.storm == storm
  }
}

pub fn Relay.new() -> Relay { Relay {} }

pub fn Relay.is_full(self) -> Bool { @legs.size == lanes and @idle.is_empty() }

pub fn Relay.is_empty(self) -> Bool {
  claim if result {
    every lane in 0..lanes { not @is_busy[lane] }
  }

  proof pigeonhole_in_range(@idle, lane => lane, 0, @legs.size)
  @idle.size == @legs.size
}

// The lane that the next leg will get.
pub fn Relay.next_lane(self) -> Size {
  claim not @is_playing(result)

  @idle.last() else @legs.size
}

// The leg's next hour has to be one that needs a march.
pub fn Relay.add(edit self, leg: Leg) {
  from leg
  require not @is_full()
  proved require @has_each_beach()
  proved require every other in @legs {
    other.site != leg.site or identical(other.stretch, leg.stretch)
  }

  spec taken = (old self).next_lane()
  claim @is_playing(taken) and identical(@legs[taken], leg) and @has_each_beach()
  claim @legs.size == max(old @legs.size, taken + 1) and taken <= old @legs.size
  claim every other in 0..lanes { other == taken or @is_busy[other] == (old @is_busy)[other] }
  claim every other, each in old @legs { other == taken or identical(@legs[other], each) }

  lane = @idle.pop() else @legs.size
  if lane == @legs.size or @legs[lane].site != leg.site { @tile.place(lane, leg.stretch.beach) }

  if lane == @legs.size { @legs.push(leg) } else { @legs[lane] = leg }
  @is_busy[lane] = true
}

// Plays an hour of each leg. `goes_on` is then given its lane, and says if it needs another march.
pub fn Relay.play_hour(edit self, goes_on: fn(Size, edit Leg) -> Bool) {
  @advance()
  for lane, edit leg in @legs {
    if @is_busy[lane] and not goes_on(lane, edit leg) {
      @is_busy[lane] = false
      @idle.push(lane)
    }
  }
}

// Whether a lane has been given the leg's next sea, and its beach's deposits and slope.
spec fn Leg.is_given(self, forcing: Forcing, lane: Size, sea: Sea, slope: F64) -> Bool {
  @hours_played() < @seas.size()
    and identical(sea, @seas.at(@hours_played()))
    and forcing.has(lane, sea, @run.budget.beach_fill())
    and identical(slope, @stretch.beach.slope)
}

// Each step has its own loop, so that one lane's divisions and roots don't hold up the next lane's.
simd fn Relay.advance(edit self) {
  proved require @has_each_beach()

  claim @has_each_beach()
  claim @is_busy == old @is_busy and @idle == old @idle and @legs.size == old @legs.size
  claim every lane, leg in @legs { leg.follows((old @legs)[lane]) }

  var forcing = Forcing.new(), slope = [0.0; lanes]
  var level = [0.0; lanes], height = [0.0; lanes], period = [0.0; lanes]
  for k, leg in @legs {
    invariant every j in 0..k {
      if @is_busy[j] {
        @legs[j].is_given(
          forcing,
          j,
          Sea { level: level[j], height: height[j], period: period[j] },
          slope[j],
        )
      }
    }

    if not @is_busy[k] { continue }
    sea = leg.seas.at(leg.hours_played())
    forcing.set(k, sea, leg.run.budget.beach_fill())
    (level[k], height[k], period[k]) = (sea.level, sea.height, sea.period)
    slope[k] = leg.stretch.beach.slope
  }

  shore = @tile.march(forcing)
  var mean = [0.0; lanes], reach = [0.0; lanes]
  for k in 0..lanes {
    sea = Sea { level: level[k], height: height[k], period: period[k] }
    water = runup.water_at_shore(sea, shore.surf(k), slope[k])
    (mean[k], reach[k]) = (water.mean, water.reach)
  }

  prove every k, leg in @legs {
    if @is_busy[k] {
      leg.run.is_due(shore.arrival(k), Water { mean: mean[k], reach: reach[k] }, period[k])
    }
  } by {
    unfold plain_march.arrival(
      leg.stretch.beach,
      Sea { level: level[k], height: height[k], period: period[k] },
      leg.run.budget.beach_fill(),
    )
  }

  for k, edit leg in @legs {
    invariant every j in k..@legs.size { identical(@legs[j], (old @legs)[j]) }

    if not @is_busy[k] { continue }
    leg.advance(shore.arrival(k), Water { mean: mean[k], reach: reach[k] }, period[k])
  }
}
