// Each day of the season so far, latest first, including the days that have no count.
import fields
import icons { Icon }
import locale
import time { Date }
import extra/data_table
import ../../share/run
import ../../src/reports { PoolReport }
import ./wording

data Line { day: Date, fish: Int?, total: Int? }

Line is fields.Fields

fn lines(pool: PoolReport) -> List<Line> {
  totals = run.running_totals(pool.counts)
  pool.terms.days_begun(pool.today).map(day => {
    counted = totals.first_where(it => it.day == day)
    Line { day, fish: counted?.fish, total: counted?.total }
  })
}

pub view CountTable(pool: PoolReport, on.enter: Date, on.correct: Date) {
  live columns = columns_for(pool.may_manage)
  live table = data_table.table(lines(pool), line => "{line.day}", @columns, default_sort: "-day")

  <data_table.Table
    table={@table}
    label="Counts by day"
    cards={false}
    empty="Counting starts on {wording.day(pool.terms.first_day)}."
  >
    view cell(line, field) {
      day = wording.day(line.day)
      match field {
        "day" => <span class="row">
          "{locale.date(line.day, :short_weekday)}, {day}"
          if line.day == pool.target_day { <span class="badge primary">"Target"</span> }
        </span>
        "fish" => if line.fish is some(fish) {
          {fish.with_commas()}
        } else {
          <span class="muted">"No count"</span>
        }
        "total" => if line.total is some(total) { {total.with_commas()} }
        else => if line.fish is none {
          <button class="small" aria-label="Enter {day}" on.click={on.enter(line.day)}>
            "Enter"
          </button>
        } else {
          <button class="small ghost" aria-label="Correct {day}" on.click={on.correct(line.day)}>
            <Icon name={icons.pencil}/>"Correct"
          </button>
        }
      }
    }
  </data_table.Table>
  <data_table.Footer table={@table}/>
}

fn columns_for(may_manage: Bool) -> List<data_table.Column> {
  var columns: List<data_table.Column> = [
    data_table.column("day", "Day"),
    data_table.column("fish", "Fish"),
    data_table.column("total", "Total"),
  ]
  if may_manage {
    columns.push(data_table.actions_column("Change", width: 104))
  }

  columns
}
