fn cited(kinds: [SourceKind]) -> List<Source> {
  kinds.map(kind => Source { id: kind.name, kind, citation: "The {kind.words}" })
}

// These are all the sources in their dossier.
fn proves(
  event: EventKind,
  sources: [Source],
  needed: SourceCount?,
  is_of_custodian: Bool,
) -> Bool {
  is_adequate(event, sources, needed, is_of_custodian, Editions.new(sources))
}

test "one primary source proves the event that it records, and no other" {
  expect proves(:sale, cited([:bill_of_sale]), none, false)
  expect proves(:loan, cited([:loan_agreement]), none, true)
  expect proves(:crossing, cited([:testimony, :export_licence]), none, false)
  expect not proves(:gift, cited([:bill_of_sale]), 1, false)
  expect not proves(:crossing, cited([:bill_of_sale]), 1, false)
}

test "no source, or testimony alone, proves nothing" {
  event = each(EventKind.all)
  expect not proves(event, [], 1, false)
  expect not proves(event, cited([:testimony]), 1, false)
}

test "secondary sources count only if the policy allows, and each counts once" {
  two = cited([:letter, :catalogue_raisonne])
  expect proves(:sale, two, 2, false)
  expect not proves(:sale, two, 3, false)
  expect not proves(:sale, two, none, false)
  expect not proves(:sale, cited([:letter, :letter]), 2, false)
}

test "a citation that's typed again with other capitals or a stray space is the same source" {
  first = Source { id: "a", kind: :publication, citation: "Müller 1990" }
  again = Source { ..first, id: "b", citation: each("Müller 1990 ", "MÜLLER 1990") }
  expect not proves(:sale, [first, again], 2, false)
}

test "records of possession don't prove ownership, however many there are" {
  sources = cited([:stock_book, :label, :exhibition_catalogue, :photograph, :receipt])
  expect not proves(each(:sale, :gift, :inheritance, :owned), sources, 1, each(false, true))
}

test "a dealer or a borrower owns a work only by a record of its transfer" {
  expect proves(:sale, cited([:bill_of_sale]), none, true)
  expect not proves(:sale, cited([:letter, :catalogue_raisonne]), 2, true)
  expect proves(:owned, cited([:collection_inventory]), none, false)
  expect not proves(:owned, cited([:collection_inventory, :probate_record]), 1, true)
}

test "only a restitution order or a settlement agreement proves a seizure" {
  proofs: List<SourceKind> = [:restitution_order, :settlement_agreement]
  is_of_custodian = each(false, true)
  others = SourceKind.all.filter(kind => not proofs.has(kind))
  expect not proves(:seizure, cited(others), 1, is_of_custodian)
  expect proofs.all(kind => proves(:seizure, cited([kind]), none, is_of_custodian))
}

// This is written out from README.md. The claims take `weight` on trust.
table documents_for(event: EventKind) -> Str {
  :sale             => "bill_of_sale auction_record"
  :gift             => "deed_of_gift"
  :inheritance      => "will probate_record"
  :restitution      => "restitution_order"
  :settlement       => "settlement_agreement"
  :owned            => "collection_inventory probate_record"
  :loan             => "loan_agreement custody_register"
  :consignment      => "consignment_note stock_book auction_record"
  :deposit          => "custody_register receipt"
  :returned         => "custody_register receipt stock_book"
  :held             => "custody_register stock_book collection_inventory exhibition_catalogue label photograph"
  :crossing         => "export_licence customs_record"
  :stay             => "custody_register"
  :seizure          => "restitution_order settlement_agreement"
  :made or :offered => ""
}

test "every kind of source counts for every kind of event as the museum was told" {
  for event in EventKind.all {
    for source in SourceKind.all {
      is_primary = documents_for(event).words().has(source.name)
      is_secondary = match source {
        :catalogue_raisonne | :publication | :letter | :official_record =>
          event is not :made | :offered | :seizure | :settlement
        :shipping_record => event is :crossing | :loan | :consignment | :deposit | :returned
        :exhibition_catalogue | :label => event == :loan
        else => false
      }

      expect proves(event, cited([source]), none, false) == is_primary
      expect proves(event, cited([source]), 1, false) == (is_primary or is_secondary)
    }
  }
}
