// When a worker has to be told whether a contract will be renewed.
import ./calendar { Day, Span }
import ./dossier { Term }
import ./employment { Employment }
import ./policy { NoticeRule }

pub data Notice { contract: Text, deadline: Day }

// There's no notice for a contract that won't run out, because the worker leaves or is permanent
// first.
pub fn notice_for(rule: NoticeRule, job: Employment, term: Term) -> Notice? {
  agreed = term.contract.span
  if term.span != agreed or job.permanences.any(each => each.has(agreed.last)) { return none }
  Notice { contract: term.contract.id, deadline: try deadline(rule, agreed) }
}

// The last day that has the whole notice period after it, or the first day if there's no such day.
fn deadline(rule: NoticeRule, agreed: Span) -> Day? {
  if agreed.days() < rule.min_contract.days_from(agreed.first) { return none }
  max(agreed.last - rule.period.days_through(agreed.last), agreed.first)
}
