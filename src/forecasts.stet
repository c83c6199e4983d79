// Reads the set of possible storms, which has a row for each storm, zone and hour, in any order.
import ./gaps { Sparse }
import ./hourly { Field, Warnings }
import ./rows { Group, Layout, Row }
import ./run { Hour }
import ./series { Series }
import ./sheet { Unreadable }
import ./storm { Seas, Storm }

pub const layout = Layout {
  name: "storm",
  quantities: Field.all.map(field => field.quantity),
  is_hourly: true,
}

// The warnings are about the rows that left a gap in a forecast.
pub data Forecasts { storms: List<Storm>, warnings: List<Text> }

// The file, as far as it's been read.
pub type Drafts {
  may_fill: Bool,
  only_zone: Text?,
  storms: Map<Text, Draft> = Map(),
  warnings: Warnings = Warnings.new(),
}

type Draft { first_hour: Hour, last_hour: Hour, zones: Map<Text, ZoneRows> }

// A gap can only be filled, or warned of, once the whole file has been read. Keeping the rows until
// then takes time and memory, so it's only done for `--estimate`.
type ZoneRows = as_given(Series) | to_fill(List<Row>)

pub fn Drafts.new(may_fill: Bool = false, only_zone: Str? = none) -> Drafts {
  Drafts { may_fill, only_zone }
}

// Takes the next piece of the file.
pub fn Drafts.add(edit self, groups: [Group]) {
  for group in groups { @add_group(group) }
}

fn Drafts.add_group(edit self, group: Group) {
  // Whatever its zone, a row's storm is counted, and lasts through its hour.
  claim @storms.get(group.name) is some(draft)
    and every row in group.rows { draft.first_hour <= row.hour <= draft.last_hour }

  // Another zone's rows add no warning and no forecast.
  claim if @only_zone is some(zone) and group.zone != zone {
    identical(@warnings, old @warnings)
      and @storms.get(group.name) is some(draft)
      and if (old @storms).get(group.name) is some(before) {
        identical(draft.zones, before.zones)
      } else {
        draft.zones.is_empty()
      }
  }

  start = group.rows[0].hour
  edit draft = @storms.get_or_insert_by(group.name, () => {
    Draft { first_hour: start, last_hour: start, zones: Map() }
  })

  for row in group.rows {
    draft.first_hour = min(draft.first_hour, row.hour)
    draft.last_hour = max(draft.last_hour, row.hour)
  }

  // Another zone's rows still show that there's a storm, and how long it lasts. Without them, a
  // forecast that's cut short or left out would pass for a whole one.
  if @only_zone is some(zone) and group.zone != zone { return }

  edit zone_rows = draft.zones.get_or_insert_by(group.zone, () => {
    if @may_fill { ZoneRows.to_fill([]) } else { ZoneRows.as_given(Series.new(start)) }
  })

  match edit zone_rows {
    :as_given(series) => series.extend(group.rows, edit @warnings)
    :to_fill(rows) => rows.extend(group.rows)
  }
}

pub fn Drafts.finish(take self) -> Forecasts {
  claim if succeeds { result.storms.size > 0 }

  var storms = List<Storm>()
  for name, edit draft in @storms { storms.push(draft.finish(name, edit @warnings)) }

  // With no storms at all, every dune would seem to hold.
  if storms.is_empty() { fail Unreadable { message: "there are no storms" } }
  Forecasts { storms, warnings: @warnings.by_line() }
}

fn Draft.finish(edit self, name: Str, edit warnings: Warnings) -> Storm {
  var seas_by_zone = Map<Text, Seas>(), filled_zones = Set<Text>()
  for zone, edit zone_rows in @zones {
    match edit zone_rows {
      :as_given(series) => seas_by_zone[zone] = series.take_unbroken_from(@first_hour)
      :to_fill(rows) => {
        sparse = Sparse.new(replace(edit rows, []))
        sparse.warn(edit warnings)
        seas_by_zone[zone] = sparse.unbroken_from(@first_hour)
        if sparse.is_filled() { filled_zones.add(zone) }
      }
    }
  }

  Storm { name, first_hour: @first_hour, end_hour: @last_hour + 1, seas_by_zone, filled_zones }
}
