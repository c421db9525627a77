// Which dossiers are accepted.
part of promises

// Every name is declared once, every source has a citation and a current edition, and each account
// fits its kind.
pub spec fn is_well_formed(dossier: Dossier, policy: Policy) -> Bool {
  (every concern in policy.concerns {
    if concern.countries is some(named) {
      every country in named { is_country(country, policy) }
    }
  })
    and has_no_repeats(dossier.parties.map(party => party.id))
    and has_no_repeats(dossier.sources.map(source => source.id))
    and (every source in dossier.sources { not source.citation.is_blank() })
    and are_soundly_replaced(dossier.sources)
    and are_well_described(dossier, policy)
    and only_name_possible_losses(dossier.accounts)
    and is_party(dossier.artwork.artist, dossier)
    and is_party(dossier.offer.seller, dossier)
    and is_party(dossier.offer.via, dossier)
    and is_country(dossier.artwork.country, policy)
    and is_country(dossier.offer.country, policy)
    and every account in dossier.accounts {
      fits_its_kind(account) and uses_declared_names(account, dossier, policy)
    }
}

pub spec fn has_no_repeats(ids: [Text]) -> Bool {
  every later in 0..ids.size {
    every earlier in 0..later { ids[earlier] != ids[later] }
  }
}

spec fn is_party(id: Text?, dossier: Dossier) -> Bool {
  id is none or any party in dossier.parties { id == party.id }
}

pub spec fn is_country(name: Text?, policy: Policy) -> Bool {
  name is none or any country in policy.countries { name == country }
}

pub spec fn are_well_described(dossier: Dossier, policy: Policy) -> Bool {
  every party in dossier.parties {
    is_party(party.heir, dossier) and party.heir != party.id and every name in party.persecuted {
      any concern in policy.concerns { concern.name == name }
    }
  }
}

pub spec fn only_name_possible_losses(accounts: [Account]) -> Bool {
  every account in accounts {
    account.resolves is none or any other in accounts {
      account.resolves == other.event and other.kind is :sale | :gift | :seizure
    }
  }
}

pub spec fn uses_declared_names(account: Account, dossier: Dossier, policy: Policy) -> Bool {
  is_party(account.from, dossier)
    and is_party(account.to, dossier)
    and is_party(account.via, dossier)
    and is_party(account.party, dossier)
    and is_country(account.country, policy)
    and is_country(account.destination, policy)
    and every id in account.sources {
      any source in dossier.sources { source.id == id }
    }
}

pub spec fn fits_its_kind(account: Account) -> Bool {
  kind = account.kind
  is_transfer = kind is :sale | :gift | :inheritance | :restitution | :seizure
  is_handover = kind is :loan | :consignment | :deposit | :returned
  kind is not :made | :offered
    and account.event != dossier.making_event
    and account.event != dossier.offer_event
    and (is_transfer or is_handover or (account.from is none and account.to is none))
    and (is_transfer or account.via is none)
    and (account.party is not none) == (kind is :owned | :held | :settlement)
    and (account.destination is not none) == (kind == :crossing)
    and (account.until is not none) == (kind == :stay)
    and (account.country is not none or kind != :stay)
    and (account.country is none or kind != :settlement)
    and (account.resolves is none or kind is :restitution | :settlement)
    and (account.resolves is not none or kind != :settlement)
    and (account.to is none or account.to != account.from)
    and (account.destination is none or account.destination != account.country)
}

// Nothing is certainly after the offer, and no stay certainly ends before it begins.
pub spec fn has_possible_dates(dossier: Dossier, policy: Policy) -> Bool {
  offered = dossier.offer.date.day_number()
  dossier.artwork.made.span(policy.circa_years).first <= offered
    and every account in dossier.accounts { could_be_by(offered, account, policy.circa_years) }
}

pub spec fn could_be_by(day: Int, account: Account, circa_years: Years) -> Bool {
  start = account.date.span(circa_years).first
  end = account.until else return start <= day
  start <= day and end.span(circa_years).first <= day and start <= end.span(circa_years).last
}

// Each `replaced_by` names a source of the same kind, and each line of editions has an end.
pub spec fn are_soundly_replaced(sources: [Source]) -> Bool {
  every source in sources {
    is_replaced_in_kind(source, sources)
      and replacement_of(current_edition(source.id, sources), sources) is none
  }
}

pub spec fn is_replaced_in_kind(source: Source, sources: [Source]) -> Bool {
  source.replaced_by is none
    or any later in sources { source.replaced_by == later.id and later.kind == source.kind }
}
