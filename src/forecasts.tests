import ./waves { Sea }

const header = "storm,zone,hour,level_m,height_m,period_s\n"

fn read(text: Str, may_fill: Bool = false) -> Forecasts {
  var drafts = Drafts.new(may_fill)
  drafts.add(rows.read_any(layout, text, 1))
  drafts.finish()
}

fn levels(storm: Storm, zone: Str) -> List<F64> { storm.seas(zone).list().map(sea => sea.level) }

test "rows are gathered by storm and zone, and put in order of hour" {
  forecasts =
    read(header + "a,n,7,2,4,10\nb,n,0,5,4,10\na,s,6,3,4,10\na,n,6,1,4,10\na,s,7,4,4,10\n")
  [a, b] = forecasts.storms else panic("there are two storms")
  expect (a.name, a.first_hour, a.end_hour) == ("a", 6, 8)
  expect (levels(a, "n"), levels(a, "s")) == ([1.0, 2.0], [3.0, 4.0])
  expect (levels(b, "n"), levels(b, "s").size) == ([5.0], 0)
  expect forecasts.warnings.is_empty()
}

test "a file with no zones has one forecast, for the stretches that have none" {
  storm = read("storm,hour,level_m,height_m,period_s\na,0,1.5,4,10\n").storms[0]
  expect storm.seas("").list() == [Sea { level: 1.5, height: 4.0, period: 10.0 }]
}

test "a forecast stops at an hour that's missing, impossible or repeated, and the storm doesn't" {
  (hour_one, warning) = each(
    ("", ""),
    ("a,,1,,4,10\n", "line 3: level_m isn't a number from -20 to 20"),
    ("a,,1,1,99,10\n", "line 3: height_m isn't a number from 0 to 30"),
    ("a,,1,1,4,0\n", "line 3: period_s isn't a number from 1 to 30"),
    ("a,,1,1,4,10\na,,1,2,4,10\n", "line 4: hour 1 is listed again"),
  )
  forecasts = read("{header}a,,0,1,4,10\n{hour_one}a,,2,1,4,10\n")
  expect (levels(forecasts.storms[0], ""), forecasts.storms[0].end_hour) == ([1.0], 3)
  expect forecasts.warnings.join("") == warning
}

test "a zone that starts late has no usable hours" {
  storm = read(header + "a,n,0,1,4,10\na,n,1,1,4,10\na,s,1,1,4,10\n").storms[0]
  expect storm.seas("s").list().is_empty()
}

test "a row that can't be placed in time makes the file unreadable" {
  hour = each("", "-1", "1.5", "1000000000", "9223372036854775807")
  expect read("{header}a,,{hour},1,4,10\n") fails Unreadable {
    message: "line 2: hour isn't a whole number from 0 to 999999999",
  }
}

expect read(header) fails Unreadable { message: "there are no storms" }
expect read(header + ",,0,1,4,10\n") fails Unreadable { message: "line 2: the storm has no name" }

type Entry { is_north: Bool, hour: Int where 0 <= it < 5, is_blank: Bool }

test "rows in any order give the hours that have just one good row" (
  first: Entry,
  rest: List<Entry>,
) {
  entries = [first] + rest
  var text: Text = header, warned = List<Text>()
  for i, entry in entries {
    text.add(
      "a,{entry.is_north},{entry.hour},{entry.hour},{if entry.is_blank { "" } else { "4" }},10\n"
    )
    if entries[..i].any(other => (other.is_north, other.hour) == (entry.is_north, entry.hour)) {
      warned.push("line {i + 2}: hour {entry.hour} is listed again")
    } else if entry.is_blank {
      warned.push("line {i + 2}: height_m isn't a number from 0 to 30")
    }
  }

  var expected = List<F64>()
  for hour in (entries.map(entry => entry.hour).min() else 0)..5 {
    [Entry { is_blank: false, .. }] =
      entries.filter(entry => entry.is_north and entry.hour == hour) else break
    expected.push(F64(hour))
  }

  forecasts = read(text)
  expect levels(forecasts.storms[0], "true") == expected and forecasts.warnings == warned

  // A zone with nothing to fill has the same seas when gaps may be filled.
  filled = read(text, may_fill: true).storms[0]
  if not filled.is_filled("true") { expect levels(filled, "true") == expected }
}

test "a gap is filled from its own storm and zone alone" {
  forecasts = read(
    header + "a,n,0,1,4,10\na,s,1,9,4,10\nb,n,1,9,4,10\na,s,2,,4,10\na,n,2,2,4,10\nb,n,3,,4,\n",
    true,
  )
  [a, b] = forecasts.storms else panic("there are two storms")
  expect (levels(a, "n"), levels(a, "s").size, levels(b, "n")) == ([1.0, 1.5, 2.0], 0, [9.0])
  expect a.filled_zones.keys() == ["n"]
  expect forecasts.warnings == [
    "line 5: level_m isn't a number from -20 to 20",
    "line 7: level_m isn't a number from -20 to 20",
    "line 7: period_s isn't a number from 1 to 30",
  ]
}
