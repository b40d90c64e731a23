// One person's paperwork, and the checks that it has to pass before it's replayed.
import ./calendar { Day, Span }
import ./policy { Policy, Treatment }

// All three count alike in a chain.
pub type Kind = contract | extension | placement

pub data Contract {
  id: Text,
  kind: Kind = :contract,
  employer: Text,  // For a placement, this is the agency.
  span: Span,
  exception: Text? = none,
}

// A resignation or a dismissal. It ends all of the person's work for that employer.
pub data Departure { employer: Text, last_day: Day }

// Both lists may be in any order.
pub data Dossier { contracts: List<Contract> = [], departures: List<Departure> = [] }

// A contract as it was really served.
pub data Term {
  number: Size,
  contract: Contract,
  treatment: Treatment,
  span: Span,       // The contract's own, unless a departure cut it short.
  departure: Day?,  // The first departure from this employer once the contract has begun.
}

pub type Problem =
  | unknown_employer(Text)
  | unknown_exception(Text)
  | repeated_id(Text)
  | extends_nothing(Text)
  | never_hired(Departure)

pub Problem is Shown {
  fn text(self) -> Text {
    match self {
      :unknown_employer(name) => "the policy has no employer \"{name}\""
      :unknown_exception(name) => "the policy has no exception \"{name}\""
      :repeated_id(id) => "two contracts have the id \"{id}\""
      :extends_nothing(id) => "extension \"{id}\" has no earlier contract to extend"
      :never_hired(left) => "no contract comes before the departure from {left.employer} on {calendar.date(left.last_day)}"
    }
  }
}

// Checks the paperwork, and numbers its terms from 0 in the order that they begin.
pub fn Dossier.terms(self, rules: Policy) -> List<Term> {
  var terms = List<Term>(), ids = Set<Text>()
  for number, contract in @contracts.sorted_by(each => (each.span.first, each.id[..])) {
    terms.push(@term(rules, number, contract))

    // A row that was entered twice, or a lost original, would make the count wrong.
    if not ids.add(contract.id) { fail Problem.repeated_id(contract.id) }
    if contract.kind is :extension and not @has_original(rules, contract) {
      fail Problem.extends_nothing(contract.id)
    }
  }

  for left in @departures {
    if not @contracts.any(
      each => each.employer == left.employer and each.span.first <= left.last_day
    ) {
      fail Problem.never_hired(left)
    }
  }

  terms
}

fn Dossier.term(self, rules: Policy, number: Size, contract: Contract) -> Term {
  if not rules.employers.has(contract.employer) { fail Problem.unknown_employer(contract.employer) }

  treatment: Treatment = match contract.exception {
    some(name) => rules.exceptions.get(name) else fail Problem.unknown_exception(name)
    none => :counted
  }

  departure = @next_departure(contract.employer, contract.span.first)
  last = min(contract.span.last, departure else calendar.last_day)
  Term { number, contract, treatment, span: Span { first: contract.span.first, last }, departure }
}

fn Dossier.next_departure(self, employer: Str, from: Day) -> Day? {
  @departures
    .filter(left => left.employer == employer and left.last_day >= from)
    .map(left => left.last_day)
    .min()
}

fn Dossier.has_original(self, rules: Policy, extension: Contract) -> Bool {
  predecessors = rules.employers[extension.employer].succeeds
  @contracts.any(
    earlier => earlier.span.first < extension.span.first
      and (earlier.employer == extension.employer or predecessors.has(earlier.employer))
  )
}
