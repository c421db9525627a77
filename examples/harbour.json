{
  "artwork": {"title": "Harbour at Dusk", "artist": "varel", "made": "c. 1905", "country": "Germany"},
  "offer": {"seller": "marsh", "date": "2026-11-02", "country": "Switzerland"},
  "parties": [
    {"id": "varel", "name": "Ida Varel", "role": "artist"},
    {"id": "lindner", "name": "Max Lindner", "role": "collector"},
    {"id": "roth", "name": "Galerie Roth", "role": "dealer"},
    {"id": "keller", "name": "Anna Keller", "role": "collector"},
    {"id": "marsh", "name": "Edith Marsh", "role": "collector"}
  ],
  "sources": [
    {"id": "bill-1912", "kind": "bill_of_sale", "citation": "Varel papers, box 3, bill of 4 May 1912"},
    {"id": "inventory", "kind": "collection_inventory", "citation": "Lindner inventory, 1931, no. 44"},
    {"id": "stock", "kind": "stock_book", "citation": "Galerie Roth, stock book IV, p. 112"},
    {"id": "bill-1949", "kind": "bill_of_sale", "citation": "Roth to Keller, invoice 2207"},
    {"id": "deed", "kind": "deed_of_gift", "citation": "Deed of gift, Basel, 9 June 1978"},
    {"id": "catalogue", "kind": "catalogue_raisonne", "citation": "Oster, Ida Varel (1994), no. 61"}
  ],
  "accounts": [
    {"event": "first sale", "kind": "sale", "from": "varel", "to": "lindner", "date": "1912-05-04",
     "country": "Germany", "sources": ["bill-1912"]},
    {"event": "Lindner inventory", "kind": "owned", "party": "lindner", "date": "1931",
     "country": "Germany", "sources": ["inventory"]},
    {"event": "Roth consignment", "kind": "consignment", "from": "lindner", "to": "roth",
     "date": "1932", "sources": ["stock"]},
    {"event": "Keller purchase", "kind": "sale", "from": "roth", "to": "keller", "date": "1949-03",
     "country": "Switzerland", "sources": ["bill-1949"]},
    {"event": "Marsh acquisition", "kind": "gift", "from": "keller", "to": "marsh",
     "date": "1978-06-09", "sources": ["deed"]},
    {"event": "Marsh acquisition", "kind": "sale", "from": "keller", "to": "marsh",
     "date": "c. 1970", "sources": ["catalogue"]}
  ]
}
