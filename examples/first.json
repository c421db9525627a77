{
  "artwork": {"title": "Two Pears", "artist": "varel", "made": "1905", "country": "Germany"},
  "offer": {"seller": "keller", "date": "2026-11-02", "country": "Germany"},
  "parties": [
    {"id": "varel", "name": "Ida Varel", "role": "artist"},
    {"id": "lindner", "name": "Max Lindner", "role": "collector"},
    {"id": "keller", "name": "Anna Keller", "role": "collector"}
  ],
  "sources": [
    {"id": "bill", "kind": "bill_of_sale", "citation": "Varel papers, box 3"},
    {"id": "list", "kind": "collection_inventory", "citation": "Keller inventory, no. 7"}
  ],
  "accounts": [
    {"event": "first sale", "kind": "sale", "from": "varel", "to": "lindner", "date": "1912", "sources": ["bill"]},
    {"event": "inventory", "kind": "owned", "party": "keller", "date": "1950", "sources": ["list"]}
  ]
}
