// Reads the set of possible storms, which has a row for each storm, zone and hour, in any order.
import ./run { Hour }
import ./sheet { Sheet, Unreadable }
import ./storm { Seas, Storm }
import ./waves { Sea }

// There's a warning for each row that left a gap in a forecast.
pub data Forecasts { storms: List<Storm>, warnings: List<Text> }

// A storm while it's being read. An hour whose row can't be used has no sea.
type Draft { first_hour: Hour, end_hour: Hour, zones: Map<Text, Map<Int, Sea?>> }

pub fn read(text: Str) -> Forecasts {
  claim if succeeds { result.storms.size > 0 }

  var rows = Sheet.new(text, ["storm", "hour", "level_m", "height_m", "period_s"])
  var drafts = Map<Text, Draft>(), warnings = List<Text>()
  while rows.next() {
    (hour, next_hour) = read_hour(rows) else fail Unreadable {
      message: rows.describe("hour isn't a whole number from 0 to 999999999"),
    }

    edit draft = drafts.get_or_insert_by(rows.name("storm"), () => {
      Draft { first_hour: hour, end_hour: next_hour, zones: Map() }
    })

    draft.first_hour = min(draft.first_hour, hour)
    draft.end_hour = max(draft.end_hour, next_hour)

    edit hours = draft.zones.get_or_insert_by(rows.cell("zone"), () => Map())
    if hours.has(hour) {
      warnings.push(rows.describe("hour {hour} is listed again"))
      hours[hour] = none
      continue
    }

    hours[hour] = some(read_sea(rows)) catch bad {
      warnings.push(bad.message)
      none
    }
  }

  // With no storms at all, every dune would seem to hold.
  storms = drafts.map((name, draft) => draft.finish(name))
  if storms.is_empty() { fail Unreadable { message: "there are no storms" } }
  Forecasts { storms, warnings }
}

// Returns the row's hour, and the one after it.
fn read_hour(rows: Sheet) -> (Hour, Hour)? {
  hour = try Hour.of(try rows.cell("hour").to_int())
  (hour, try Hour.of(hour + 1))
}

fn read_sea(rows: Sheet) -> Sea {
  Sea {
    level: rows.number(:level_m),
    height: rows.number(:height_m),
    period: rows.number(:period_s),
  }
}

fn Draft.finish(self, name: Str) -> Storm {
  var seas_by_zone = Map<Text, Seas>()
  for zone, hours in @zones {
    var seas = storm.no_seas
    while hours.get(@first_hour + seas.size()) is some(some(sea)) { seas.extend([sea]) }
    seas_by_zone[zone] = seas
  }

  Storm { name, first_hour: @first_hour, end_hour: @end_hour, seas_by_zone }
}
