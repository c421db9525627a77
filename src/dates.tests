fn meaning(text: Str, circa_years: Years = 5) -> Text {
  date = Approximate.read(text) else return "refused"
  "{date.span(circa_years)}"
}

test "each form of date covers all the days that it could mean" {
  expect meaning("1938-03-12") == "1938-03-12"
  expect meaning("1940-02") == "1940-02-01 to 1940-02-29"
  expect meaning("1938") == "1938-01-01 to 1938-12-31"
  expect meaning("1930s") == "1930-01-01 to 1939-12-31"
  expect meaning("1936..1938-06") == "1936-01-01 to 1938-06-30"
  expect meaning("before 1938") == "any time up to 1938-12-31"
  expect meaning("after 1938") == "1938-01-01 to 9999-12-31"
  expect meaning("unknown") == "any time up to 9999-12-31"
}

test "circa widens just the ends that it's written on" {
  expect meaning("c. 1930") == "1925-01-01 to 1935-12-31"
  expect meaning("c. 1930", 0) == "1930-01-01 to 1930-12-31"
  expect meaning("c. 1930..1940") == "1925-01-01 to 1940-12-31"
  expect meaning("before c. 1930") == "any time up to 1935-12-31"
  expect meaning("c. 0002") == "any time up to 0007-12-31"
  expect meaning("c. 9998") == "9993-01-01 to 9999-12-31"
}

test "what isn't plainly a date is refused" {
  text =
    each("", "38", "1938-02-30", "1938-13", "1935s", "1900s", "1940..1930", "1930..", "c. ", "-938")
  expect meaning(text) == "refused"
}

test "a date keeps its own words, and circa never narrows it" (year: time.Year, margin: Years) {
  written = "c. {year.zero_pad(4)}"
  date = Approximate.read(written) else panic("that's a date")
  expect "{date}" == written
  expect date.span(margin).overlap(date.span(0)) == date.span(0)
}

test "any text is read or refused without a panic" (text: Text) { _ = meaning(text) }
