// The rules for a whole history, as definitions for claims to use. None of this is built.
import ./dossier { Term }
import ./policy { Policy }

// `starting` is the terms that begin on one day, here and below.
pub spec fn is_hiring(starting: [Term], employer: Text) -> Bool {
  any term in starting { term.contract.employer == employer }
}

pub spec fn takes_over(rules: Policy, starting: [Term], employer: Text, source: Text) -> Bool {
  is_hiring(starting, employer)
    and rules.employers.get(employer) is some(found)
    and found.succeeds.has(source)
}

pub spec fn is_closed(rules: Policy, starting: [Term], names: [Text]) -> Bool {
  every name in names {
    every source: Text {
      if takes_over(rules, starting, name, source) { names.has(source) }
    }
  }
}

// Whether `source` is the employer itself, or is reached from it by that day's takeovers. That is,
// every group which has the employer, and which no takeover leads out of, has `source` too.
pub spec fn inherits(rules: Policy, starting: [Term], employer: Text, source: Text) -> Bool {
  opaque

  every names: List<Text> {
    if names.has(employer) and is_closed(rules, starting, names) { names.has(source) }
  }
}
