// What can happen to an artwork, and which documents are evidence of it.
import json { Json }
import ./editions { Editions }
import ./promises

// What an account is about.
pub type Subject = ownership | custody | whereabouts

// `made` and `offered` are the two ends of every history, and aren't entered as accounts.
pub table EventKind | subject: Subject {
  made              | :ownership
  sale              | :ownership
  gift              | :ownership
  inheritance       | :ownership
  restitution       | :ownership
  seizure           | :ownership
  settlement        | :ownership
  owned             | :ownership
  offered           | :ownership
  loan              | :custody
  consignment       | :custody
  deposit           | :custody
  returned          | :custody
  held              | :custody
  crossing          | :whereabouts
  stay              | :whereabouts
}

pub table SourceKind   | words: Str {
  bill_of_sale         | "bill of sale"
  auction_record       | "auction record naming the buyer"
  deed_of_gift         | "deed of gift"
  will                 | "will"
  probate_record       | "probate record"
  restitution_order    | "restitution order"
  settlement_agreement | "settlement agreement"
  collection_inventory | "collection inventory"
  loan_agreement       | "loan agreement"
  consignment_note     | "consignment note"
  stock_book           | "dealer's stock book"
  custody_register     | "registrar's or warehouse's register"
  receipt              | "receipt for the work"
  exhibition_catalogue | "exhibition catalogue"
  label                | "label or stamp on the work"
  photograph           | "dated photograph"
  export_licence       | "export licence"
  customs_record       | "customs record"
  shipping_record      | "shipping record"
  official_record      | "official record"
  catalogue_raisonne   | "catalogue raisonné"
  publication          | "publication"
  letter               | "letter"
  testimony            | "testimony"
}

pub EventKind is Json
pub SourceKind is Json

pub data Source {
  id: Text,
  kind: SourceKind,
  citation: Text,
  replaced_by: Text? = none,  // The id of its later edition.
}

pub Source is Json

pub type Weight = primary | secondary | no_weight

// How much a kind of source counts toward a kind of event. The first row that matches decides.
pub table weight(event: EventKind, source: SourceKind) -> Weight {
  :seizure     | :restitution_order or :settlement_agreement => :primary
  :settlement  | :settlement_agreement                    => :primary
  :made or :offered or :seizure or :settlement | _        => :no_weight
  _            | :testimony                               => :no_weight
  _            | :catalogue_raisonne or :publication or :letter or :official_record => :secondary
  :sale        | :bill_of_sale or :auction_record         => :primary
  :gift        | :deed_of_gift                            => :primary
  :inheritance | :will or :probate_record                 => :primary
  :restitution | :restitution_order                       => :primary
  :owned       | :collection_inventory or :probate_record => :primary
  :loan        | :loan_agreement or :custody_register     => :primary
  :consignment | :consignment_note or :stock_book or :auction_record => :primary
  :deposit     | :custody_register or :receipt            => :primary
  :returned    | :custody_register or :receipt or :stock_book => :primary
  :held        | :custody_register or :stock_book or :collection_inventory => :primary
  :held        | :exhibition_catalogue or :label or :photograph => :primary
  :crossing    | :export_licence or :customs_record       => :primary
  :stay        | :custody_register                        => :primary
  :loan        | :exhibition_catalogue or :label          => :secondary
  :loan or :consignment or :deposit or :returned or :crossing | :shipping_record => :secondary
  _            | _                                        => :no_weight
}

pub type SourceCount = Int where it >= 1

// Says whether `sources` prove an event. `secondary_needed` is how many secondary sources can stand
// in for a primary one, if any can. `is_of_custodian` says that the event gives the work to a
// dealer, a borrower or someone else who is known to hold other people's works.
pub fn is_adequate(
  event: EventKind,
  sources: [Source],
  secondary_needed: SourceCount?,
  is_of_custodian: Bool,
  editions: Editions,
) -> Bool {
  claim if result { promises.are_enough(sources, event, secondary_needed) }
  claim if result and event.subject == :ownership {
    any source in sources { not promises.shows_only_possession(source.kind) }
  }

  claim if event == :seizure {
    result == any source in sources { promises.is_record_of_redress(source.kind) }
  }

  claim if event == :settlement {
    result == any source in sources { source.kind == :settlement_agreement }
  }

  claim if result
      and event.subject == :ownership
      and event is not :seizure | :settlement
      and is_of_custodian {
    event is :sale | :gift | :inheritance | :restitution
      and any source in sources { promises.is_title_document(source.kind) }
  }

  has_primary = sources.any(source => weight(event, source.kind) == :primary)

  // Inventories and the literature list works that a custodian merely had, so only the record of a
  // transfer will do.
  if is_of_custodian and event.subject == :ownership { return has_primary and event != :owned }
  if has_primary { return true }

  needed = secondary_needed else return false
  secondary = sources.filter(source => weight(event, source.kind) == :secondary)
  not secondary.is_empty() and editions.count_distinct(secondary) >= needed
}

// Returns the kinds of document that would prove an event by themselves.
pub fn primary_sources(event: EventKind) -> List<SourceKind> {
  SourceKind.all.filter(source => weight(event, source) == :primary)
}
