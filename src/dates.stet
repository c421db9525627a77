// Dates as historians give them, and the days that each could mean.
import json { Json }
import time { Date, DayNumber, YearMonth }

// The calendar's ends, which stand for the open end of a date such as "before 1938".
pub const first_day: DayNumber = -719_528
pub const last_day: DayNumber = 2_932_896

// The days from `first` to `last`, including both.
pub data Span { first: DayNumber, last: DayNumber } where first <= last

pub fn Span.has(self, day: Int) -> Bool { @first <= day <= @last }

pub fn Span.days(self) -> Int { @last - @first + 1 }

pub fn Span.is_before(self, other: Span) -> Bool { @last < other.first }

pub fn Span.overlap(self, other: Span) -> Span? {
  claim every day: Int {
    (@has(day) and other.has(day)) == (result is some(shared) and shared.has(day))
  }

  first = max(@first, other.first)
  last = min(@last, other.last)
  if first <= last { Span { first, last } } else { none }
}

pub fn Span.overlaps(self, other: Span) -> Bool { @first <= other.last and other.first <= @last }

pub fn Span.includes(self, other: Span) -> Bool { @first <= other.first and other.last <= @last }

// Returns the shortest span that includes both.
pub fn Span.joined(self, other: Span) -> Span {
  Span { first: min(@first, other.first), last: max(@last, other.last) }
}

// Returns the shortest span that includes them all.
pub fn extent(spans: [Span]) -> Span {
  require not spans.is_empty()
  claim every span in spans { result.includes(span) }
  claim any span in spans { span.first == result.first }
  claim any span in spans { span.last == result.last }

  var whole = spans[0]
  for span in spans { whole = whole.joined(span) }
  whole
}

// Returns the same days in as few spans as possible.
pub fn union(spans: [Span]) -> List<Span> {
  var merged = List<Span>()
  for span in spans.sorted_by(each => each.first) {
    if merged.last() is some(last) and span.first <= last.last + 1 {
      merged[merged.size - 1] = last.joined(span)
    } else {
      merged.push(span)
    }
  }

  merged
}

// Says whether each day of `span` is in one of `spans`.
pub fn cover(spans: [Span], span: Span) -> Bool {
  claim if result {
    every day in span.first..span.last + 1 {
      any each in spans { each.has(day) }
    }
  }

  var day = Int(span.first)
  for next in spans.sorted_by(each => each.first) {
    invariant every earlier in span.first..day {
      any each in spans { each.has(earlier) }
    }

    if next.has(day) { day = next.last + 1 }
  }

  day > span.last
}

pub Span is Shown {
  fn text(self) -> Text {
    first = Date.from_day_number(@first)
    last = Date.from_day_number(@last)
    if @first == first_day { return "any time up to {last}" }
    if @first == @last { "{first}" } else { "{first} to {last}" }
  }
}

pub data DateRange { first: Date, last: Date }

pub DateRange is Json

pub Span is StandIn {
  fn stand_in(self) -> DateRange {
    DateRange { first: Date.from_day_number(@first), last: Date.from_day_number(@last) }
  }

  fn from_stand_in(take value: DateRange) -> Span? {
    first = value.first.day_number()
    last = value.last.day_number()
    if first <= last { Span { first, last } } else { none }
  }
}

pub type Years = Int where 0 <= it <= 9999

// A date in a source's own words: "1938", "1938-03", "1938-03-12", "1930s", "c. 1938",
// "before 1938", "after 1938", "1936..1938" or "unknown".
pub type Approximate { written: Text, earliest: Bound, latest: Bound }
  where earliest.day <= latest.day

type Bound { day: DayNumber, is_circa: Bool = false }

pub Approximate is Shown {
  fn text(self) -> Text { @written }
}

pub Approximate is FromText {
  misfit = "must be a date like 1938, 1938-03, 1938-03-12, 1930s, c. 1938, before 1938, after 1938, 1936..1938 or unknown"

  fn read(text: Str) -> Approximate? {
    (earliest, latest) = try parse_bounds(text)
    if earliest.day > latest.day { return none }
    Approximate { written: text, earliest, latest }
  }
}

pub fn unknown() -> Approximate {
  Approximate {
    written: "unknown",
    earliest: Bound { day: first_day },
    latest: Bound { day: last_day },
  }
}

pub fn exactly(date: Date) -> Approximate {
  bound = Bound { day: date.day_number() }
  Approximate { written: "{date}", earliest: bound, latest: bound }
}

// Returns every day that this date could mean, if "c." allows `circa_years` either way.
pub fn Approximate.span(self, circa_years: Years) -> Span {
  first = @earliest.moved(-circa_years) else first_day
  last = @latest.moved(circa_years) else last_day
  Span { first, last }
}

// Returns none if the margin runs off the calendar.
fn Bound.moved(self, years: Int) -> DayNumber? {
  if not @is_circa { return @day }
  Date.from_day_number(@day).plus_months(12 * years)?.day_number()
}

// "before 1938" and "after 1938" both include 1938, as sources often mean "by" and "from". The
// wider reading can't hide a gap.
fn parse_bounds(text: Str) -> (Bound, Bound)? {
  open_start = Bound { day: first_day }
  open_end = Bound { day: last_day }
  if text == "unknown" { return (open_start, open_end) }
  if text.strip_prefix("before ") is some(rest) { return (open_start, (try parse_term(rest)).1) }
  if text.strip_prefix("after ") is some(rest) { return ((try parse_term(rest)).0, open_end) }
  (start, some(end)) = text.cut_text("..") else return parse_term(text)
  ((try parse_term(start)).0, (try parse_term(end)).1)
}

fn parse_term(text: Str) -> (Bound, Bound)? {
  is_circa = text.starts_with("c. ")
  (first, last) = try parse_period(text.trim_prefix("c. "))
  (Bound { day: first.day_number(), is_circa }, Bound { day: last.day_number(), is_circa })
}

fn parse_period(text: Str) -> (Date, Date)? {
  if Date.parse(text) is some(date) { return (date, date) }
  if YearMonth.parse(text) is some(month) { return (month.first_day(), month.last_day()) }

  digits = text.trim_suffix("s")
  if digits.size != 4 { return none }
  year = Int(try u16.of(try digits.parse_digits(10)))
  is_decade = text.ends_with("s")

  // "1900s" is refused, as it may mean a decade or a century.
  if is_decade and (year % 10 != 0 or year % 100 == 0) { return none }
  (try Date.of(year, 1, 1), try Date.of(if is_decade { year + 9 } else { year }, 12, 31))
}
