import ./samples { date, years }

// Reads a step such as "a>b 1910". "?" is an unknown stop, and a leading "~" marks it as unproved.
fn read_step(record: Size, text: Str) -> Step {
  (route, some(when)) = text.trim_prefix("~").cut(' ') else panic("a step has a date")
  (from, some(to)) = route.cut('>') else panic("a step has two stops")
  life = date("1900..2000").span(0)
  Step {
    record,
    from: if from == "?" { [] } else { [from] },
    to: if to == "?" { none } else { to },
    span: date(when).span(5).overlap(life) else panic("a step is in the 20th century"),
    is_proved: not text.starts_with("~"),
  }
}

// The trail starts at `a` in 1900, and ends at `last` in 2000.
fn trail_of(last: Str, steps: [Str]) -> List<Step> {
  var all: List<Step> = [read_step(0, "?>a 1900")]
  for text in steps { all.push(read_step(all.size, text)) }
  all.push(read_step(all.size, "{last}>{last} 2000"))
  arrange(all)
}

fn broken_years(last: Str, steps: [Str]) -> List<Text> {
  breaks(trail_of(last, steps)).map(each => years(each.span))
}

test "steps are ordered by their stops where the dates leave it open" {
  trail = trail_of("d", ["c>d unknown", "b>c c. 1910", "b>b 1912", "a>b c. 1912"])
  expect trail.map(step => step.record) == [0, 4, 3, 2, 1, 5]
  expect breaks(trail).is_empty()
}

test "a round trip comes before a departure in the same year" {
  expect broken_years("b", ["a>b 1950-06", "m>a 1950", "a>m 1950"]).is_empty()
}

test "dates overrule stops" {
  expect broken_years("c", ["a>b 1950", "b>c 1920"]) == ["1900-1920", "1920-1950", "1950-2000"]
}

test "a break runs from the proved step before it to the one after" {
  expect broken_years("d", ["a>b 1910", "c>d 1960"]) == ["1910-1960"]
  expect broken_years("d", ["a>b 1910", "b>b 1925", "c>c 1930", "c>d 1960"]) == ["1925-1930"]
  expect broken_years("b", []) == ["1900-2000"]
}

test "two unknown stops aren't taken to be the same" {
  expect broken_years("b", ["a>? 1910", "?>b 1911"]) == ["1910-1911"]
}

test "an unproved step is a break, and its date doesn't narrow that" {
  expect broken_years("d", ["a>b 1910", "~b>c 1920", "c>d 1960"]) == ["1910-1960"]
  expect broken_years("d", ["a>b 1910", "~b>b 1950", "c>d 1960"]) == ["1910-1960"]
  expect broken_years("b", ["a>b 1910", "~b>b 1950"]).is_empty()
}

test "an undated step widens a break only if nothing ties it there" {
  expect broken_years("d", ["a>b 1950", "~b>c unknown", "c>d 1960"]) == ["1950-1960"]
  expect broken_years("d", ["a>b 1950", "~b>b unknown", "c>d 1960"]) == ["1950-1960"]
  expect broken_years("d", ["a>b 1950", "~b>x unknown", "c>d 1960"]) == ["1900-2000"]
  expect broken_years("a", ["~a>x 1910..1950", "~x>a 1910..1950", "a>a 1920"]) == ["1900-2000"]
}

test "a vague proved step is narrowed by those that it joins" {
  expect broken_years("d", ["a>b 1950", "b>b before 1955", "c>c after 1958", "c>d 1960"])
    == ["1950-1960"]
}

test "a step that could belong to a later visit doesn't shorten a break" {
  expect broken_years("b", ["a>b 1920", "b>b 1946..1960", "c>c 1950", "c>b 1955"]) == ["1920-1950"]
  expect broken_years("b", ["a>b 1920", "b>b 1946..1949", "c>c 1950", "c>b 1955"]) == ["1946-1950"]
}

test "a vague unproved step isn't tied to one visit of several" {
  expect broken_years("b", [
    "~a>m after 1913", "~m>a after 1913", "a>n 1950", "n>a 1950", "~a>b 1960",
  ]) == ["1913-2000"]
}
