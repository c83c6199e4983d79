// The model with no shortcuts: one stretch, one storm, and a march for every hour. The program has
// to give the same answers to the last bit.
import ./plain_march { march }
import ./run { Run }
import ./runup
import ./storm { Storm }
import ./stretch { Stretch }
import ./waves { Arrival, Sea, Surf }

pub fn play(stretch: Stretch, storm: Storm) -> Run {
  var run = Run.new(stretch, storm)
  for sea in storm.seas(stretch.constants.zone).list() {
    if not run.wants_an_hour() { break }
    advance(edit run, stretch, sea, march(stretch.beach, sea, run.budget.beach_fill()))
  }

  run
}

pub fn advance(edit run: Run, stretch: Stretch, sea: Sea, arrival: Arrival) {
  surf = if arrival is :surf(found) { found } else { Surf { setup: 0.0, height: 0.0 } }
  run.advance(stretch, arrival, runup.water_at_shore(sea, surf, stretch.beach.slope), sea.period)
}
