{
  "artwork": {"title": "Orchard in March", "artist": "varel", "made": "1905", "country": "Germany"},
  "offer": {"seller": "brandt", "date": "2026-11-02", "country": "Germany"},
  "parties": [
    {"id": "varel", "name": "Ida Varel", "role": "artist"},
    {"id": "adler", "name": "Ruth Adler", "role": "collector",
     "persecuted": ["Nazi Germany"], "heir": "heirs"},
    {"id": "heirs", "name": "The Adler heirs", "role": "collector"},
    {"id": "brandt", "name": "The Brandt family", "role": "collector"}
  ],
  "sources": [
    {"id": "bill-1912", "kind": "bill_of_sale", "citation": "Varel papers, box 3, bill of 1912"},
    {"id": "bill-1938", "kind": "bill_of_sale", "citation": "Brandt papers, invoice of 20 November 1938"},
    {"id": "agreement", "kind": "settlement_agreement", "citation": "Agreement of 1 March 2004, Berlin"}
  ],
  "accounts": [
    {"event": "first sale", "kind": "sale", "from": "varel", "to": "adler", "date": "1912",
     "sources": ["bill-1912"]},
    {"event": "Brandt purchase", "kind": "sale", "from": "adler", "to": "brandt",
     "date": "1938-11-20", "country": "Germany", "sources": ["bill-1938"]},
    {"event": "Adler settlement", "kind": "settlement", "party": "heirs", "resolves": "Brandt purchase",
     "date": "2004-03-01", "sources": ["agreement"]}
  ]
}
