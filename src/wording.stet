// Puts the library's answers into words.
import ./calendar { Day, Span, date }
import ./chain { Limit, Limits }
import ./dossier { Contract, Term }
import ./due { Item, Matter }
import ./employment { Permanence }
import ./notice { Notice }
import ./renewal { Effect, Forecast, Loss, Renewal }
import ./report { ChainSummary, Standing, Status }

pub fn standing_lines(limits: Limits, name: Str, standing: Standing, today: Day) -> List<Text> {
  var details = standing.chains.flat_map(summary => chain_lines(limits, summary))
  for term in standing.outside { details.push("outside any chain: {term_text(term)}") }
  for permanence in standing.permanences { details.push(permanence_text(permanence)) }
  for owed in standing.notices { details.push(notice_text(owed, today)) }
  details += renewal_lines(standing.renewal)
  section("{name} at {standing.employer}: {status_text(standing.status)}", details)
}

pub fn forecast_lines(name: Str, proposed: Contract, outlook: Forecast) -> List<Text> {
  verdict =
    outlook.permanence.map(each => "permanent from {date(each.since)}") else "stays temporary"
  var details = outlook.effects.map(effect_text) + outlook.losses.map(loss_text)
  if details.is_empty() { details.push("sets off nothing new") }
  if outlook.served != proposed.span {
    details.insert(0, "a recorded departure ends it on {date(outlook.served.last)}")
  }

  section("{name} at {proposed.employer}, {span_text(proposed.span)}: {verdict}", details)
}

pub fn due_lines(days: Span, items: [Item]) -> List<Text> {
  var lines: List<Text> = ["Due from {span_text(days)}"]
  for item in items {
    lines.push("{date(item.day)} {item.person} at {item.employer}: {matter_text(item.matter)}")
  }

  if items.is_empty() { lines.push("nothing is due") }
  lines
}

fn matter_text(matter: Matter) -> Text {
  match matter {
    :turns_permanent(limit) => "turns permanent, by {limit_text(limit)}"
    :notice(id, is_overdue) => "notice for {id} is {if is_overdue { "overdue" } else { "due" }}"
    :work_ends(:temporary_to(last, elsewhere)) => {
      var text = "work ends; a renewal stays temporary to {date(last)}"
      for effect in elsewhere { text += "; {effect_text(effect)}" }
      text
    }
    :work_ends(:none_left(first)) => "work ends; no renewal is left; {fresh_chain_text(first)}"
  }
}

fn section(heading: Str, lines: [Text]) -> List<Text> {
  [Text(heading)] + lines.map(line => "  {line}")
}

fn status_text(status: Status) -> Text {
  match status {
    :permanent(since) => "permanent since {date(since)}"
    :temporary(until) => "temporary, on a contract to {date(until)}"
    :excepted(until) => "under an exception, on a contract to {date(until)}"
    :not_employed => "not employed"
  }
}

fn chain_lines(limits: Limits, summary: ChainSummary) -> List<Text> {
  var heading = "chain: {summary.contracts} of {limits.contracts} contracts"
  if summary.duration is some(used) { heading += ", {used.days} of {used.allowed} days" }
  section(heading, summary.terms.map(term_text))
}

fn term_text(term: Term) -> Text {
  contract = term.contract
  var text = "{contract.id} {contract.kind.name} with {contract.employer}, {span_text(term.span)}"
  if contract.exception is some(name) { text += " ({name})" }
  if term.span != contract.span { text += " (left early)" }
  text
}

fn notice_text(owed: Notice, today: Day) -> Text {
  given = owed.given else {
    tense = if owed.deadline < today { "was" } else { "is" }
    return "notice for {owed.contract} {tense} due by {date(owed.deadline)}"
  }

  var text = "notice for {owed.contract} was given on {date(given)}"
  late = owed.days_late()
  if late > 0 {
    text += ", {late} {if late == 1 { "day" } else { "days" }} late"
  }

  text
}

fn renewal_lines(advice: Renewal) -> List<Text> {
  match advice {
    :not_needed => []
    :none_left(first, limit, fresh_chain) => section(
      "any renewal from {date(first)} is permanent at once, by {limit_text(limit)}",
      [fresh_chain_text(fresh_chain)],
    )
    :longest(found) => {
      var details = found.elsewhere.map(effect_text)
      if found.limit is some(limit) {
        details.push("a longer one turns permanent, by {limit_text(limit)}")
      }

      section("longest temporary renewal: {span_text(found.span)}", details)
    }
  }
}

fn fresh_chain_text(first: Day?) -> Text {
  first.map(day => "a fresh chain can begin on {date(day)}") else "no fresh chain is possible"
}

fn effect_text(effect: Effect) -> Text {
  var text = "sets off at {effect.employer}: {permanence_text(effect.permanence)}"
  if effect.instead_of is some(later) { text += " (instead of from {date(later)})" }
  text
}

fn loss_text(loss: Loss) -> Text {
  var text = "takes away at {loss.employer}: {permanence_text(loss.permanence)}"
  if loss.put_off_to is some(later) { text += " (put off to {date(later)})" }
  text
}

fn permanence_text(permanence: Permanence) -> Text {
  var text = "permanent from {date(permanence.since)}, by {limit_text(permanence.limit)}"
  if permanence.until is some(last) { text += ", until leaving on {date(last)}" }
  text
}

table limit_text(limit: Limit) -> Str {
  :contracts => "the number of contracts"
  :duration  => "total duration"
}

fn span_text(span: Span) -> Text { "{date(span.first)} to {date(span.last)}" }
