import random

const blank = F64.nan()

// The rows are on the lines after a header.
fn sparse(rows: [(Hour, [F64; 3])]) -> Sparse {
  Sparse.new(List.filled_by(rows.size, i => Row {
    line: i + 2,
    hour: rows[i].0,
    numbers: rows[i].1,
  }))
}

fn warnings_of(forecast: Sparse) -> List<Text> {
  var warnings = Warnings.new()
  forecast.warn(edit warnings)
  warnings.by_line()
}

test "a filled number is the decimal on the line, to the last bit" {
  forecast = sparse([(3, [6.2, 5.0, 12.0]), (0, [5.9, 2.0, 9.0])])
  expect forecast.sea_at(1) == Sea { level: 6.0, height: 3.0, period: 10.0 }
  expect forecast.sea_at(2) == Sea { level: 6.1, height: 4.0, period: 11.0 }
  expect forecast.sea_at(4) is none and forecast.is_filled()
}

test "a row's usable numbers stand, and only the bad ones that stay missing are warned of" {
  forecast = sparse([
    (0, [0.0, 1.0, 8.0]),
    (1, [-999.0, 7.0, 8.0]),
    (2, [1.0, 1.0, 8.0]),
    (3, [1.0, blank, 0.0]),
  ])
  expect forecast.sea_at(1) == Sea { level: 0.5, height: 7.0, period: 8.0 }
  expect warnings_of(forecast) == [
    "line 5: height_m isn't a number from 0 to 30",
    "line 5: period_s isn't a number from 1 to 30",
  ]
}

test "a repeated hour isn't filled, and fills no other" {
  (calm, flood) = ([0.0, 1.0, 8.0], [9.0, 1.0, 8.0])
  forecast = sparse([(0, calm), (2, flood), (2, flood), (3, calm)])
  expect forecast.sea_at(1)?.level == 0.0 and forecast.sea_at(2) is none
  expect warnings_of(forecast) == ["line 4: hour 2 is listed again"]
  expect not sparse([(0, calm), (1, calm), (1, calm), (2, calm)]).is_filled()
}

test "a fill is found at once, however long after the first gap" {
  calm = [0.0, 1.0, 8.0]
  expect sparse([(0, calm), (999_999_997, calm), (999_999_999, calm)]).is_filled()
  expect not sparse([(0, calm), (999_999_999, calm)]).is_filled()
}

// README.md's rule for filling, one number at a time. -999 is the only bad number here.
fn given(rows: [(Hour, [F64; 3])], column: Int, hour: Int) -> F64? {
  [(_, numbers)] = rows.filter(row => row.0 == hour) else return none
  if numbers[column] == -999.0 { none } else { numbers[column] }
}

fn by_hand(rows: [(Hour, [F64; 3])], column: Int, hour: Int) -> F64? {
  if rows.count(row => row.0 == hour) > 1 { return none }
  if given(rows, column, hour) is some(number) { return number }
  for back in 1..6 {
    before = given(rows, column, hour - back) else continue
    for ahead in 1..=[3, 6, 6][column] - back {
      after = given(rows, column, hour + ahead) else continue
      return (before * F64(ahead) + after * F64(back)) / F64(back + ahead)
    }

    break
  }

  none
}

test "any rows, in any order, are filled and warned of as by hand" (seed: u32) {
  var rng = random.new(seed)
  bad_share = [0.0, 0.1, 0.5][rng.below(3)]
  rows = List.filled_by(rng.between(1, 14), _ => {
    var numbers = [0.0; 3]
    for edit number in numbers {
      number = if rng.chance(bad_share) { -999.0 } else { 1.0 + 19.0 * rng.float() }
    }

    (Hour(rng.below(20)), numbers)
  })

  forecast = sparse(rows)
  var is_filled = false
  for hour in 0..22 {
    for column, field in Field.all {
      (found, expected) = (forecast.number_at(field, hour), by_hand(rows, column, hour))
      if given(rows, column, hour) is none and expected is some(number) {
        expect found is some(value) and value.is_near(number, 1e-9)
        is_filled = true
      } else {
        expect found == expected
      }
    }
  }

  var warned = List<Text>()
  for i, (hour, numbers) in rows {
    if rows[..i].any(row => row.0 == hour) {
      warned.push("line {i + 2}: hour {hour} is listed again")
      continue
    }

    for column, (name, range) in [
      ("level_m", "-20 to 20"),
      ("height_m", "0 to 30"),
      ("period_s", "1 to 30"),
    ] {
      if numbers[column] == -999.0 and by_hand(rows, column, hour) is none {
        warned.push("line {i + 2}: {name} isn't a number from {range}")
      }
    }
  }

  expect forecast.is_filled() == is_filled and warnings_of(forecast) == warned
}
