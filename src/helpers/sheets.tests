// A station's sheets.
import time { Date }

// It has no mistakes, but has blank and missing cells, a column of notes, and a figure for a day
// before the season. Coho and Pink each reach 1,000 on March 5.
pub const march_sheet = """
  Date,coho,Pink,Notes
  2027-03-01,300,0,
  2027-03-02,300,,"High water, weir open"
  2027-03-03,300,40
  2027-03-05,100,"1,200",
  2027-04-02,,,
  2027-02-28,7,,
  """

pub const march_sheet_with_tabs = """
  Date\tcoho\tPink\tNotes
  2027-03-01\t300\t0\t
  2027-03-02\t300\t\tHigh water, weir open
  2027-03-03\t300\t40
  2027-03-05\t100\t1,200\t
  2027-04-02\t\t\t
  2027-02-28\t7\t\t
  """

pub const six_mistakes = """
  Date,Coho,Pink
  2027-03-01,10,5
  03/02/2027,10,5
  2027-03-03,-1,2.5
  2027-03-01,10,5
  2027-03-10,0,
  2027-03-04,1,200,5
  """

pub const with_dittos = """
  Date,Coho,Notes
  2027-03-01,100,High water
  2027-03-02,200,"
  2027-03-03,300,"
  2027-03-04,400,
  """

// A line for each of these many days, with one fish on each.
pub fn daily_ones(species: Str, first: Date, days: Int) -> Text {
  last = first.plus_days(days - 1) else panic("it's near 2027")
  "Date,{species}\n" + first.through(last).map(day => "{day},1\n").join("")
}
