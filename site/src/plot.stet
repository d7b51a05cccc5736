// Where things go on the chart, as percentages of its width and height. Each day of the season is a
// column, and its total is drawn in the middle of that.
import time
import time { Date }
import ../../share/run
import ../../share/run { RunningTotal }
import ../../share/terms { Terms }

// `step` is the number of fish between gridlines, and `top` is the number at the chart's top.
pub data Plot { first_day: Date, last_day: Date, day_count: Int, step: Int, top: Int }

// A run can go on far past its target. The scale follows it to half as much again, and leaves a
// quarter more above that, so the part which decides the pool keeps over half of the height.
pub fn Plot.new(terms: Terms, total: Int) -> Plot {
  highest = total.clamp(terms.target, terms.target * 3 / 2)
  Plot {
    first_day: terms.first_day,
    last_day: terms.last_day,
    day_count: terms.day_count(),
    step: round_step(highest),
    top: highest + highest.ceil_div(4),
  }
}

// Returns the least of 1, 2, 5, 10, 20 and so on that reaches `highest` in six steps.
fn round_step(highest: Int) -> Int {
  var power = 1
  loop {
    for digit in [1, 2, 5] {
      if digit * power * 6 >= highest { return digit * power }
    }

    power *= 10
  }
}

expect [1, 7, 1000, 1500].map(round_step) == [1, 2, 200, 500]

fn Plot.across(self, days: Int) -> F64 { F64(days) * 100.0 / F64(@day_count) }

pub fn Plot.left(self, day: Date) -> F64 { @across(time.days_between(@first_day, day)) }

pub fn Plot.middle(self, day: Date) -> F64 { @left(day) + @across(1) / 2.0 }

pub fn Plot.width(self, first: Date, last: Date) -> F64 {
  @across(time.days_between(first, last) + 1)
}

pub fn Plot.height(self, fish: Int) -> F64 { F64(fish) * 100.0 / F64(@top) }

// A point for an SVG whose viewBox is 100 by 100.
pub fn Plot.point(self, day: Date, fish: Int) -> Text {
  "{@middle(day).to_fixed(2)},{(100.0 - @height(fish)).to_fixed(2)}"
}

pub fn Plot.line(self, totals: [RunningTotal]) -> Text {
  totals.map(it => @point(it.day, it.total)).join(" ")
}

pub fn Plot.area(self, totals: [RunningTotal]) -> Text {
  (some(first), some(last)) = (totals.first(), totals.last()) else return ""
  "{@point(first.day, 0)} {@line(totals)} {@point(last.day, 0)}"
}

pub fn Plot.gridlines(self) -> List<Int> { List.filled_by(@top.ceil_div(@step), i => i * @step) }

pub fn Plot.days(self) -> List<Date> { @first_day.through(@last_day) }

// Returns up to ten days to label, at even intervals. Those of a long season are whole weeks apart.
pub fn Plot.labeled_days(self) -> List<Date> {
  least = @day_count.ceil_div(10)
  interval = if least <= 4 { least } else { least.ceil_div(7) * 7 }
  @days().filter(day => time.days_between(@first_day, day) % interval == 0)
}
