// Why counting in 400-year cycles finds the right month.
part of calendar

// The first day of a month, by its `month_index`, even if no Date can hold it.
spec fn first_of_month(index: Int) -> Int {
  opaque

  in_cycle = index.floor_mod(months_per_cycle)
  time.epoch_day(time.Date { year: in_cycle / 12, month: in_cycle % 12 + 1, day: 1 })
    + index.floor_div(months_per_cycle) * days_per_cycle
}

proof fn next_month(index: Int) {
  spec in_cycle = index.floor_mod(months_per_cycle)
  claim first_of_month(index + 1) - first_of_month(index)
    == time.month_length(in_cycle / 12, in_cycle % 12 + 1)
}

proof fn months_are_in_order(a: Int, b: Int) {
  decreases max(b - a, 0)
  claim if a <= b { first_of_month(a) + b - a <= first_of_month(b) }

  if a < b {
    months_are_in_order(a, b - 1)
    next_month(b - 1)
  }
}

proof fn cycles_repeat(index: Int, cycles: Int) {
  claim first_of_month(index + cycles * months_per_cycle)
    == first_of_month(index) + cycles * days_per_cycle
}

proof fn lies_in_its_month(day: Day) {
  claim day == first_of_month(month_index(date(day))) + date(day).day - 1
  claim day < first_of_month(month_index(date(day)) + 1)

  date_in_month(date(day))
}

proof fn date_in_month(when: time.Date) {
  claim time.epoch_day(when) == first_of_month(month_index(when)) + when.day - 1
  claim time.epoch_day(when) < first_of_month(month_index(when) + 1)

  in_cycle = month_index(when).floor_mod(months_per_cycle)
  prove in_cycle / 12 == when.year % 400 and in_cycle % 12 + 1 == when.month
  prove month_index(when).floor_div(months_per_cycle) == when.year / 400
  next_month(month_index(when))
}

// Places the month that's `shift` after this day's before, on or after the month `other`.
proof fn compare_months(day: Day, shift: Int, other: Int) {
  spec own = month_index(date(day))
  claim day == first_of_month(own) + date(day).day - 1 and day < first_of_month(own + 1)
  claim if own + shift < other { first_of_month(own + shift + 1) <= first_of_month(other) }
  claim if other < own + shift { first_of_month(other + 1) <= first_of_month(own + shift) }
  claim first_of_month(own + shift) < first_of_month(own + shift + 1)

  lies_in_its_month(day)
  months_are_in_order(own + shift + 1, other)
  months_are_in_order(other + 1, own + shift)
}

// Days that make up whole months hold just that many.
pub proof fn whole_months_fit(length: Period, count: u32, first: Day, end: Day) {
  require length.unit is :month, count <= length.count, first < end
  require end == first + Period { count, unit: :month }.days_from(first)
  claim length.part_within(first, end) == Period { count, unit: :month }

  found = length.part_within(first, end)
  prove count <= found.count and first + found.days_from(first) <= end
  compare_months(first, count, month_index(date(first)) + found.count)
}
