// How long an employer has to wait before a contract would begin a fresh chain.
import ./calendar { Day, Span }
import ./history { History }
import ./policy { Policy }

// The first day, from `from` on, on which a new contract with this employer would be alone in its
// chain. It's none if there's no such day.
pub fn first_day(rules: Policy, past: History, employer: Str, from: Day) -> Day? {
  var ties = List<Span>()
  for name in [Text(employer)] + rules.employers[employer].succeeds {
    if past.employments.get(name) is some(job) { ties += job.ties() }
  }

  rules.first_clear_day(ties, from)
}
