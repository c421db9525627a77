// Says in a few words what an account tells. `names` has each party's name, by its id.
import ./dossier { Account }

pub fn summarize(account: Account, names: Map<Text, Text>) -> Text {
  from = name_of(account.from, names)
  to = name_of(account.to, names)
  party = name_of(account.party, names)
  country = account.country else "an unknown country"
  var summary: Text = match account.kind {
    :made => "made by {party}"
    :offered => "offered by {party}"
    :owned => "owned by {party}"
    :held => "held by {party}"
    :sale => "sold by {from} to {to}"
    :gift => "given by {from} to {to}"
    :inheritance => "inherited from {from} by {to}"
    :restitution => "restituted by {from} to {to}"
    :seizure => "seized from {from} by {to}"
    :settlement => "settled with {party}"
    :loan => "lent by {from} to {to}"
    :consignment => "consigned by {from} to {to}"
    :deposit => "deposited by {from} with {to}"
    :returned => "returned by {from} to {to}"
    :crossing =>
      return "moved from {country} to {account.destination else panic("a crossing has one")}"
    :stay => return "stayed in {country} until {account.until else panic("a stay has an end")}"
  }

  if account.via is some(via) { summary += ", through {name_of(via, names)}" }
  if account.country is not none { summary += ", in {country}" }
  if account.resolves is some(event) { summary += ", to resolve \"{event}\"" }
  summary
}

pub fn name_of(id: Str?, names: Map<Text, Text>) -> Text {
  known = id else return "an unknown party"
  names.get(known) else panic("a checked dossier declares every party")
}
