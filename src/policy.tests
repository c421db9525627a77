import ./samples { date }

fn presence(country: Str, period: Str) -> Presence {
  Presence { country, span: date(period).span(0) }
}

fn overlaps_war(gap: Str, stays: List<Presence> = [], sightings: List<Presence> = []) -> Bool {
  war = Concern { name: "War", period: date("1933-01-30..1945-05-08"), countries: ["Germany"] }
  policy = Policy { countries: ["Germany", "Sweden", "Canada"], concerns: [war] }
  policy.could_overlap(war, date(gap).span(5), Whereabouts { stays, sightings })
}

test "one shared day is an overlap" {
  expect overlaps_war(each("1920..1933-01-30", "1945-05-08..1960", "c. 1950", "unknown"))
  expect not overlaps_war(each("1920..1933-01-29", "1945-05-09..1960", "c. 1951"))
}

test "stays elsewhere rule a concern out only if they leave no day over" {
  sweden = presence("Sweden", "1930..1939-12-31")
  expect not overlaps_war("1920..1950", [presence("Canada", "1940-01-01..1946"), sweden])
  expect overlaps_war("1920..1950", [presence("Canada", "1940-01-02..1946"), sweden])
  expect overlaps_war("1920..1950", [presence("Germany", "1930..1950")])
}

test "any sighting in the place of concern outweighs a stay elsewhere" {
  stays = [presence("Canada", "1930..1950")]
  expect overlaps_war("1920..1950", stays, [presence("Germany", "1925..1935")])
  expect not overlaps_war("1920..1950", stays, [presence("Germany", "1925")])
}

test "a concern that names no country is a concern everywhere" {
  concern = Concern { name: "War", period: date("1939..1945") }
  whereabouts = Whereabouts { stays: [presence("Canada", "1930..1950")], sightings: [] }
  policy = Policy { countries: ["Canada"], concerns: [concern] }
  expect policy.could_overlap(concern, date("1940").span(0), whereabouts)
}

test "documents are required from the policy's date on" {
  policy = Policy { countries: ["Canada"], concerns: [], documented_since: date("1900") }
  expect policy.requires_documents(date("1850..1900-01-01").span(0))
  expect not policy.requires_documents(date("1850..1899").span(0))
  expect Policy { ..policy, documented_since: none }.requires_documents(date("1500").span(0))
}

test "a policy that would quietly lose a concern is refused" {
  text = each(
    `{"countries": ["Canada"]}`,
    `{"countries": ["Canada"], "concerns": [], "concern": []}`,
    `{"countries": ["Canada"], "concerns": [{"name": "War", "period": "1940", "countries": []}]}`,
    `{"countries": ["Canada"], "concerns": [], "secondary_sources": 0}`,
  )
  expect json.decode_strict<Policy>(text) fails json.Error { .. }
}
