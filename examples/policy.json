{
  "countries": ["Austria", "France", "Germany", "Switzerland", "United Kingdom", "United States"],
  "concerns": [
    {"name": "Nazi Germany", "period": "1933-01-30..1945-05-08", "countries": ["Germany"]},
    {"name": "Annexed Austria", "period": "1938-03-12..1945-05-08", "countries": ["Austria"]},
    {"name": "Occupied France", "period": "1940-05-10..1945-05-08", "countries": ["France"]}
  ],
  "circa_years": 5,
  "secondary_sources": 2,
  "documented_since": "1900"
}
