import ./history { History }
import ./samples { citing, crossing, museum_policy, painting, stay }

test "only a documented stay places the work, and only on the days that it surely covers" {
  dossier = painting("ann", [
    stay("Canada", "c. 1925", "1950"),
    citing(stay("Canada", "1951", "1960"), [:testimony]),
    stay("Canada", "1961", "unknown"),
    crossing("Canada", "Germany", "1970"),
  ])
  whereabouts = from_records(History.new(dossier, museum_policy()).records)
  expect whereabouts.stays.map(each => "{each.span}") == ["1930-12-31 to 1950-01-01"]
  expect whereabouts.sightings.map(each => each.country)
    == ["France", "Canada", "Canada", "Canada", "Canada", "Germany", "France"]
}
