// Runs every storm on every stretch. Stretches share a march, and storms are spread over the cores.
import parallel
import ./run { Run }
import ./storm { Storm }
import ./stretch { Stretch }
import ./waves { Forcing, Tile, lanes }

// Returns a list for each stretch, which has a run for each storm.
pub fn run_all(stretches: [Stretch], storms: [Storm]) -> List<List<Run>> {
  var runs = List.filled(stretches.size, List<Run>())
  runs.parallel_chunks(lanes, (first, edit group_runs) => {
    group = stretches[first..first + group_runs.size]
    var tile = Tile.new()
    for lane, stretch in group { tile.place(lane, stretch.beach) }

    by_storm = parallel.map(storms, storm => run_storm(tile, group, storm))
    for lane in 0..group.size {
      group_runs[lane] = by_storm.map(storm_runs => storm_runs[lane])
    }
  })

  runs
}

fn run_storm(tile: Tile, group: [Stretch], storm: Storm) -> List<Run> {
  forecasts = group.map(stretch => storm.seas(stretch.constants.zone))
  var runs = group.map(stretch => Run.new(stretch, storm.first_hour, storm.end_hour))
  for hour in 0..(forecasts.map(seas => seas.size).max() else 0) {
    var forcing = Forcing.new()
    for lane, run in runs {
      if run.wants_an_hour() and forecasts[lane].get(hour) is some(sea) {
        forcing.set(lane, sea, run.budget.beach_fill())
      }
    }

    shore = tile.march(forcing)
    for lane, edit run in runs {
      if run.wants_an_hour() and forecasts[lane].get(hour) is some(sea) {
        run.advance(group[lane], sea, shore.arrival(lane))
      }
    }
  }

  runs
}
