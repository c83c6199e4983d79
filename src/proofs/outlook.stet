// Why an outlook covers its hours, whatever the rounding.
part of outlook

// Whether `strikes` stands for this much wear in this many hours, or for more than any dune has.
spec fn accounts_for(strikes: F32, coefficient: F64, wear: Int, hours: Int) -> Bool {
  opaque
  if strikes > most_strikes or hours > most_hours { return true }
  worn = 4.0 * coefficient * F64(strikes)
  strikes >= 0.0
    and (worn > 3e8
      or (0 <= wear <= 400_000_000_000_000
        and hours >= 0
        and F64(wear) <= worn * 1e6 + 0.7 * F64(hours)))
}

spec fn strikes_in(hour: Brief, reach: F32, toe: F32, height: F32) -> F32 {
  above_toe = greater(reach - toe, 0.0)
  above_toe * lesser(above_toe, height) * (hour.wave_count() * round_up)
}

proof fn covers_no_hours(site: Site, hours: [Brief]) {
  require hours.size == 0
  claim (Outlook {}).covers(site, hours)
}

// The hour may come before the others or after them.
proof fn covers_one_more(before: Outlook, site: Site, hours: [Brief], hour: Brief, all: [Brief]) {
  require before.covers(site, hours)
  require all == [hour] + hours or all == hours + [hour]
  claim before.with_hour(
    hour,
    site.ceiling.over(hour),
    F32(site.stretch.dune.toe_level),
    F32(site.stretch.dune.height),
  ).covers(site, all)

  reach = site.ceiling.over(hour)
  (toe, height) = (F32(site.stretch.dune.toe_level), F32(site.stretch.dune.height))
  wear = hours.sum(each => site.most_wear(each))
  after = before.with_hour(hour, reach, toe, height)
  if after.reach != F32.infinity() {
    strikes_cover_an_hour(site, hour)
    sum_is_rounded_up(
      before.strikes,
      strikes_in(hour, reach, toe, height),
      site.stretch.constants.coefficient,
      wear,
      site.most_wear(hour),
      hours.size,
    )
  }
}

proof fn strikes_cover_an_hour(site: Site, hour: Brief) {
  require site.ceiling.over(hour) != F32.infinity()

  spec strikes = strikes_in(
    hour,
    site.ceiling.over(hour),
    F32(site.stretch.dune.toe_level),
    F32(site.stretch.dune.height),
  )
  claim 0.0 <= strikes <= 1e11
  claim site.most_wear(hour) <= 1_000_000_000_000_000_000
    and F64(site.most_wear(hour))
      <= 3_999_999.0 * site.stretch.constants.coefficient * F64(strikes) + 0.65

  (toe, height) = (site.stretch.dune.toe_level, site.stretch.dune.height)
  reach = site.ceiling.over(hour)
  above_toe = F64(reach) - 0.001 - toe
  rounded = greater(reach - F32(toe), 0.0)
  unfold site.most_wear(hour)
  prove 0.0 <= hour.wave_count() <= 4096.0
  prove 0.0 <= rounded <= 1.1e4
  prove 0.0 <= lesser(rounded, F32(height)) <= 1001.0
  if 0.0 < above_toe <= 1e4 {
    prove above_toe <= F64(rounded)
    prove min(above_toe, height) <= F64(lesser(rounded, F32(height))) * 1.000_000_1 + 1e-30
    product_is_rounded_up(
      above_toe,
      min(above_toe, height),
      rounded,
      lesser(rounded, F32(height)),
      hour.wave_count(),
    )
    scaled_in_order(
      above_toe * min(above_toe, height) * F64(hour.wave_count()),
      strikes,
      site.stretch.constants.coefficient,
    )
  }
}

proof fn product_is_rounded_up(x: F64, y: F64, a: F32, b: F32, count: F32) {
  require 0.0 <= x <= F64(a), a <= 1.1e4, 0.0 <= count <= 4096.0
  require 0.0 <= y <= F64(b) * 1.000_000_1 + 1e-30, 0.0 <= b <= 1001.0
  claim 0.0 <= x * y * F64(count) <= F64(a * b * (count * round_up)) * 0.999_999_5 + 1e-20
}

proof fn scaled_in_order(exact: F64, strikes: F32, coefficient: F64) {
  require 0.0 <= exact <= F64(strikes) * 0.999_999_5 + 1e-20,
    0.0 <= strikes <= 1e11,
    0.0 <= coefficient <= 1.0

  spec wear = (4_000_000.004 * coefficient * exact + 0.6).floor().to_int() else 0
  claim wear <= 1_000_000_000_000_000_000
    and F64(wear) <= 3_999_999.0 * coefficient * F64(strikes) + 0.65
}

proof fn sum_is_rounded_up(
  sum: F32,
  strikes: F32,
  coefficient: F64,
  wear: Int,
  more: Int,
  hours: Int,
) {
  require accounts_for(sum, coefficient, wear, hours), hours >= 0
  require 0.0 <= strikes <= 1e11, 0.0 <= coefficient <= 1.0, 0 <= more <= 1_000_000_000_000_000_000
  require F64(more) <= 3_999_999.0 * coefficient * F64(strikes) + 0.65
  claim accounts_for(sum * round_up + strikes, coefficient, wear + more, hours + 1)

  unfold accounts_for(sum, coefficient, wear, hours)
  unfold accounts_for(sum * round_up + strikes, coefficient, wear + more, hours + 1)
  after = sum * round_up + strikes
  if sum > most_strikes {
    prove after > most_strikes
  } else if hours < most_hours {
    prove 0.0 <= sum <= 1e30
    prove sum <= after <= 2e30
    prove 4.0 * coefficient * F64(sum) <= 4.0 * coefficient * F64(after)
    if after <= most_strikes and not (4.0 * coefficient * F64(after) > 3e8) {
      wear_adds_up(sum, strikes, coefficient, wear, more, hours)
    }
  }
}

proof fn wear_adds_up(sum: F32, strikes: F32, coefficient: F64, wear: Int, more: Int, hours: Int) {
  spec worn = 4.0 * coefficient * F64(sum * round_up + strikes)

  require 0.0 <= sum <= 1e30, 0.0 <= strikes <= 1e11, 0.0 <= coefficient <= 1.0, worn <= 3e8
  require 0 <= hours < most_hours,
    0 <= wear <= 400_000_000_000_000,
    0 <= more <= 1_000_000_000_000_000_000
  require F64(wear) <= 4.0 * coefficient * F64(sum) * 1e6 + 0.7 * F64(hours)
  require F64(more) <= 3_999_999.0 * coefficient * F64(strikes) + 0.65

  claim wear + more <= 400_000_000_000_000 and F64(wear + more) <= worn * 1e6 + 0.7 * F64(hours + 1)
}

proof fn wear_is_counted(strikes: F32, coefficient: F64, wear: Int, hours: Int, worn: Int) {
  require strikes <= most_strikes, 0.0 <= coefficient <= 1.0, hours >= 0, hours > 0 or wear == 0
  require sand.from_cubic_meters(4.0 * coefficient * strikes) is some(amount) and amount == worn
  claim if accounts_for(strikes, coefficient, wear, hours) and hours <= most_hours {
    wear <= worn + hours
  }
}

proof fn margin_is_enough(
  outlook: Outlook,
  site: Site,
  run: Run,
  hours: [Brief],
  removed: sand.Sand,
  clearance: F64,
) {
  require clearance >= 0.0, outlook.reach < F32.infinity()

  spec height = site.stretch.dune.height_after(removed) - 1e-5
  claim if outlook.covers(site, hours)
      and 4 * removed >= 5 * (run.budget.removed + hours.sum(hour => site.most_wear(hour)))
      and height > site.stretch.dune.height / 2.0
      and site.stretch.dune.toe_level + height - outlook.reach > clearance {
    site.outlasts(run.budget.removed, run.breached_at is not none, hours)
  }

  crest = site.stretch.dune.toe_level + height
  if outlook.covers(site, hours) and crest - outlook.reach > clearance {
    prove every hour in hours { crest > F64(site.ceiling.over(hour)) } by {
      crest_is_above(crest, outlook.reach, site.ceiling.over(hour), clearance)
    }
  }
}

proof fn crest_is_above(crest: F64, highest: F32, reach: F32, clearance: F64) {
  require crest - highest > clearance, clearance >= 0.0, -1e4 <= reach <= highest <= 1e4
  claim crest > F64(reach)
}

// What a run takes from the dune in an hour is no more than `most_wear`, given its ceiling.
pub proof fn wear_is_bounded(site: Site, hour: Brief, reach: F64, period: F64, dune_height: F64) {
  require site.ceiling.over(hour) < F32.infinity(),
    -1e4 <= reach <= F64(site.ceiling.over(hour)) - 0.001
  require 1.0 <= period <= 30.0, 3600.0 / period <= F64(hour.wave_count())
  require 0.0 <= dune_height <= site.stretch.dune.height

  spec erosion = site.stretch.erosion_in_an_hour(reach, period, dune_height)
  claim if sand.from_cubic_meters(erosion) is some(amount) { amount <= site.most_wear(hour) }

  unfold site.most_wear(hour)
  (toe, height) = (site.stretch.dune.toe_level, site.stretch.dune.height)
  (above, most) = (reach - toe, F64(site.ceiling.over(hour)) - 0.001 - toe)
  if above > 0.0 {
    prove above <= most <= 1e4
    prove 120.0 <= 3600.0 / period and F64(hour.wave_count()) <= 4096.0
    larson_grows(
      site.stretch.constants.coefficient,
      above,
      min(above, dune_height),
      3600.0 / period,
      most,
      min(most, height),
      F64(hour.wave_count()),
      erosion,
    )
  }
}

proof fn larson_grows(
  coefficient: F64,
  x: F64,
  y: F64,
  z: F64,
  a: F64,
  b: F64,
  c: F64,
  erosion: F64,
) {
  require 0.0 <= coefficient <= 1.0,
    0.0 <= x <= a <= 1e4,
    0.0 <= y <= b <= 1e3,
    0.0 <= z <= c <= 4096.0
  require 0.0 <= erosion <= 4.0 * coefficient * x * y * z

  spec most = 4_000_000.004 * coefficient * (a * b * c) + 0.6
  claim most.floor().to_int() is some(wear) and (sand.from_cubic_meters(erosion) else 0) <= wear

  prove 4.0 * coefficient * x * y * z <= 4.0 * coefficient * a * b * c
  prove 0.0 <= erosion <= 2e11 and 0.0 <= most <= 2e17
  prove (erosion * 1e6).round() <= most
  prove (erosion * 1e6).round() <= most.floor()
}

// Whether lane `k` of these rows has the site's numbers.
spec fn is_laid_out(site: Site, k: Int, toe: Row, height: Row, lines: [Lines]) -> Bool {
  0 <= k < lanes
    and identical(toe[k], F32(site.stretch.dune.toe_level))
    and identical(height[k], F32(site.stretch.dune.height))
    and lines.size == site.ceiling.lines.size
    and every kind in 0..lines.size { identical(lines[kind].at(k), site.ceiling.lines[kind]) }
}
