fn column_of(numbers: [F64]) -> Column {
  var column = empty
  for number in numbers { column.push(number) }
  column
}

test "every number comes back as it was" (shorts: List<i16>, longs: List<i32>, others: List<F64>) {
  numbers = shorts.map(n => F64(n) / 1000.0)
    + longs.map(n => F64(n) / 1000.0)
    + others.filter(number => not number.is_nan())
  column = column_of(numbers)
  expect List.filled_by(column.size(), i => column.at(i)) == numbers
}

expect column_of([-32.767, 0.07, 32.767]) is :short(_)
expect column_of([0.07, 32.768]) is :long(_)
expect column_of([0.07, 0.0001]) is :any_size(_)
