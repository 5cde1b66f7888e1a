// How a partner writes its order files. Each default is how a file with no partner is written.
import csv
import json { Json }
import time
import unicode

pub data Format {
  separator: Separator = :comma,
  decimal: DecimalMark = :point,
  dates: DateForm = :year_first,
  headings: List<Heading> = [],
}

// Each arrival saves its format, and most have the default.
Format is Json { omits_defaults = true }

pub type Column = order_id | customer | sku | quantity | unit_price | order_date

// A heading that replaces its column's name.
pub data Heading { column: Column, text: Text }

pub table Separator | byte: csv.Separator {
  comma             | ','
  semicolon         | ';'
  tab               | '\t'
  pipe              | '|'
}

pub table DecimalMark | byte: Ascii {
  point               | '.'
  comma               | ','
}

pub table DateForm | pattern: Str | mark: Ascii | example: Str {
  year_first       | "YYYY-MM-DD" | '-'         | "2027-01-31"
  dotted           | "DD.MM.YYYY" | '.'         | "31.01.2027"
  day_first        | "DD/MM/YYYY" | '/'         | "31/01/2027"
  month_first      | "MM/DD/YYYY" | '/'         | "01/31/2027"
}

pub fn Format.heading(self, column: Column) -> Text {
  if @headings.first_where(heading => heading.column == column) is some(own) {
    own.text
  } else {
    column.name
  }
}

// Unlike `==`, this ignores the order of the headings, and any that only repeat a column's name.
pub fn Format.has_same_settings(self, other: Format) -> Bool {
  claim result
    == (Format { ..self, headings: [] } == (Format { ..other, headings: [] })
      and every column: Column { @heading(column) == other.heading(column) })

  @separator == other.separator
    and @decimal == other.decimal
    and @dates == other.dates
    and Column.all.all(column => @heading(column) == other.heading(column))
}

// Only ASCII can match ASCII, or a Kelvin sign could make a second `sku` column in a stored file.
pub fn is_same_heading(one: Str, other: Str) -> Bool {
  one.is_ascii() == other.is_ascii() and unicode.equals_no_case(one, other)
}

pub fn DateForm.parse(self, text: Str) -> time.Date? {
  if self == :year_first { return time.Date.read(text) }

  (first, some(rest)) = text.cut(@mark) else return none
  (second, some(year)) = rest.cut(@mark) else return none
  if first.size > 2 or second.size > 2 or year.size != 4 { return none }
  (day, month) = if self == :month_first { (second, first) } else { (first, second) }
  time.Date.of(try parse_number(year), try parse_number(month), try parse_number(day))
}

fn parse_number(text: Str) -> Int? { Int.of(try text.parse_digits(10)) }

pub fn DateForm.write(self, date: time.Date) -> Text {
  @pattern
    .replace("YYYY", date.year.zero_pad(4))
    .replace("MM", date.month.zero_pad(2))
    .replace("DD", date.day.zero_pad(2))
}

// Any start of a date can be finished as one of these is, even if it needs a leap year.
const date_endings: List<time.Date> = [
  time.Date { year: 2004, month: 1, day: 1 },
  time.Date { year: 2012, month: 1, day: 10 },
]

// Whether `text` isn't a date, but is how one starts.
pub fn DateForm.is_unfinished(self, text: Str) -> Bool {
  for date in date_endings {
    written = @write(date)
    for at in 0..written.size {
      if @parse("{text}{written[at..]}") is not none { return true }
    }
  }

  false
}
