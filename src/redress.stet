// Whether a restitution or a settlement resolves the loss that it names.
import ./dossier { Account, Party }
import ./evidence { SourceKind }
import ./history { History, Record }
import ./losses { Loss, is_drawn_from }
import ./persecution { could_be_during }
import ./policy { Policy }
import ./pooling
import ./promises

table Shortfall | words: Str {
  no_order      | "it doesn't cite a restitution order"
  no_agreement  | "it doesn't cite a settlement agreement"
  no_victim     | "the victim isn't known"
  wrong_party   | "it isn't with the victim or their heir"
  too_early     | "it's earlier than the loss"
  under_duress  | "it could be in a period under which the victim was persecuted"
  disputed      | "it's disputed"
  disputed_loss | "the loss is disputed"
}

// `attempt` is an account that names the loss.
pub fn resolves(attempt: Record, loss: Loss, history: History, policy: Policy) -> Bool {
  claim every parties: List<Party> {
    if result
        and attempt.account.resolves == loss.event
        and is_drawn_from(loss, history, parties)
        and promises.stand_on_evidence(history.records, policy) {
      promises.puts_right(attempt, loss.event, history.records, parties, policy)
    }
  }

  Shortfall.all.all(shortfall => not falls_short(shortfall, attempt, loss, history, policy))
}

// Returns a sentence with each reason why an attempt doesn't resolve the loss.
pub fn why_not(attempt: Record, loss: Loss, history: History, policy: Policy) -> Text {
  found = Shortfall.all.filter(shortfall => falls_short(shortfall, attempt, loss, history, policy))
  account = attempt.account
  reasons = found.map(shortfall => shortfall.words).join(", and ")
  "The {account.kind.name} \"{account.event}\" ({account.date}) falls short: {reasons}."
}

fn falls_short(
  shortfall: Shortfall,
  attempt: Record,
  loss: Loss,
  history: History,
  policy: Policy,
) -> Bool {
  account = attempt.account
  match shortfall {
    :no_order => account.kind == :restitution and not cites(attempt, :restitution_order)
    :no_agreement => account.kind != :restitution and not cites(attempt, :settlement_agreement)
    :no_victim => loss.victims.is_empty()
    :wrong_party =>
      not loss.victims.is_empty() and not loss.victims.any(victim => is_with(victim, account))
    :too_early => pooling.days_of(account.event, history).is_before(loss.span)
    :under_duress => {
      days = pooling.days_of(account.event, history)
      loss.victims.any(victim => could_be_during(victim, days, policy))
    }
    :disputed => attempt.standing == :disputed
    :disputed_loss => loss.records.any(record => record.standing == :disputed)
  }
}

fn cites(record: Record, kind: SourceKind) -> Bool {
  record.sources.any(source => source.kind == kind)
}

fn is_with(victim: Party, account: Account) -> Bool {
  receiver = (account.to else account.party) else return false
  receiver == victim.id or receiver == victim.heir
}
