// One person's paperwork, and the checks that it has to pass before it's replayed.
import ./calendar { Day, Span }
import ./policy { Policy, Treatment }

// All three count alike in a chain.
pub type Kind = contract | extension | placement

pub data Contract {
  id: Text,
  kind: Kind = :contract,
  employer: Text,  // For a placement, this is the agency.
  span: Span,
  exception: Text? = none,
}

// A resignation or a dismissal. It ends all of the person's work for that employer.
pub data Departure { employer: Text, last_day: Day }

// The worker was told on `day` whether the contract with this id would be renewed.
pub data GivenNotice { contract: Text, employer: Text, day: Day }

// The lists may be in any order.
pub data Dossier {
  contracts: List<Contract> = [],
  departures: List<Departure> = [],
  notices: List<GivenNotice> = [],
}

// A contract as it was really served.
pub data Term {
  number: Size,
  contract: Contract,
  treatment: Treatment,
  span: Span,       // The contract's own, unless a departure cut it short.
  departure: Day?,  // The first departure from this employer once the contract has begun.
}

pub type Problem =
  | unknown_employer(Text)
  | unknown_exception(Text)
  | repeated_id(Text)
  | extends_nothing(Text)
  | never_hired(Departure)
  | extends_after_leaving(id: Text, left: Departure)
  | stray_notice(GivenNotice)

pub Problem is Shown {
  fn text(self) -> Text {
    match self {
      :unknown_employer(name) => "the policy has no employer \"{name}\""
      :unknown_exception(name) => "the policy has no exception \"{name}\""
      :repeated_id(id) => "two contracts have the id \"{id}\""
      :extends_nothing(id) => "extension \"{id}\" has no earlier contract to extend"
      :never_hired(left) => "no contract comes before the departure from {left.employer} on {calendar.date(left.last_day)}"
      :extends_after_leaving(id, left) => "extension \"{id}\" begins after the departure from {left.employer} on {calendar.date(left.last_day)}: remove the row, or record it as a contract"
      :stray_notice(given) =>
        "the notice for \"{given.contract}\" matches no contract with \"{given.employer}\""
    }
  }
}

// Whether this paperwork is fit to replay.
pub spec fn Dossier.is_valid(self, rules: Policy) -> Bool {
  opaque

  @contracts.all_distinct(each => each.id)
    and (every contract in @contracts { @accepts(rules, contract) })
    and (every contract in @contracts {
      every left in @departures { not @lacks_rehire(rules, left, contract) }
    })
    and (every given in @notices {
      any each in @contracts {
        each.id == given.contract and each.employer == given.employer
      }
    })
    and every left in @departures {
      any each in @contracts {
        each.employer == left.employer and each.span.first <= left.last_day
      }
    }
}

spec fn Dossier.accepts(self, rules: Policy, contract: Contract) -> Bool {
  rules.employers.get(contract.employer) is some(employer)
    and (contract.exception is not some(name) or rules.exceptions.has(name))
    and (contract.kind is not :extension or any earlier in @contracts {
      earlier.span.first < contract.span.first
        and (earlier.employer == contract.employer or employer.succeeds.has(earlier.employer))
    })
}

// The contract is an extension that begins after this departure, with no rehire in between.
spec fn Dossier.lacks_rehire(self, rules: Policy, left: Departure, contract: Contract) -> Bool {
  contract.kind is :extension
    and left.employer == contract.employer
    and left.last_day < contract.span.first
    and rules.employers.get(contract.employer) is some(employer)
    and not any rehire in @contracts {
      left.last_day < rehire.span.first < contract.span.first
        and (rehire.employer == contract.employer or employer.succeeds.has(rehire.employer))
    }
}

pub spec fn Contract.treatment(self, rules: Policy) -> Treatment? {
  if @exception is some(name) { rules.exceptions.get(name) } else { :counted }
}

spec fn Departure.ends(self, contract: Contract) -> Bool {
  @employer == contract.employer and contract.span.first <= @last_day
}

// The last day of the employment that this term is part of.
pub spec fn Term.employed_until(self) -> Day { @departure else calendar.last_day }

// The term is treated as the policy says, and is cut short by the first departure that applies.
pub spec fn Dossier.serves(self, rules: Policy, term: Term) -> Bool {
  agreed = term.contract
  agreed.treatment(rules) == term.treatment
    and term.span.first == agreed.span.first
    and term.span.last == min(agreed.span.last, term.employed_until())
    and (every left in @departures {
      if left.ends(agreed) { term.departure is some(day) and day <= left.last_day }
    })
    and (term.departure is none
      or any left in @departures { left.ends(agreed) and term.departure == left.last_day })
}

pub spec fn Contract.comes_before(self, other: Contract) -> Bool {
  (@span.first, @id) < (other.span.first, other.id)
}

pub spec fn Dossier.rank(self, contract: Contract) -> Int {
  opaque

  @contracts.count(each => each.comes_before(contract))
}

// Each contract has one term, and no term is made up. The order of the rows makes no difference.
pub spec fn Dossier.has_terms(self, rules: Policy, terms: [Term]) -> Bool {
  is_permutation(terms.map(term => term.contract), @contracts) and every at, term in terms {
    term.number == at and @serves(rules, term) and at == @rank(term.contract)
  }
}

// What a replay relies on: no term outlasts its departure, and one employment has one departure.
pub spec fn departures_agree(terms: [Term]) -> Bool {
  every term in terms {
    term.span.last <= term.employed_until() and every later in terms {
      if later.contract.employer == term.contract.employer
          and term.span.first <= later.span.first <= term.employed_until() {
        later.departure == term.departure
      }
    }
  }
}

// The terms are numbered from 0, and only these departures end them.
pub spec fn are_terms(terms: [Term], departures: [Departure]) -> Bool {
  departures_agree(terms) and every at, term in terms {
    term.number == at
      and (term.departure is none or any left in departures {
        left.employer == term.contract.employer and term.departure == left.last_day
      })
  }
}

// Checks the paperwork, and numbers its terms from 0 in the order that they begin.
pub fn Dossier.terms(self, rules: Policy) -> List<Term> {
  claim succeeds == @is_valid(rules)
  claim if succeeds { @has_terms(rules, result) }
  claim if succeeds { departures_agree(result) }

  in_order = @contracts.sorted_by(each => (each.span.first, each.id[..]))
  @check(rules, in_order)

  prove every at in 0..in_order.size { at == @rank(in_order[at]) } by {
    place_is_rank(in_order, at)
  }

  var terms = List<Term>()
  for number, contract in in_order {
    invariant terms.map(term => term.contract) == in_order[..number]
    invariant every at, term in terms { term.number == at and @serves(rules, term) }

    terms.push(@term(rules, number, contract))
  }

  terms
}

fn Dossier.term(self, rules: Policy, number: Size, contract: Contract) -> Term {
  proved require contract.treatment(rules) is not none
  claim result.number == number and result.contract == contract and @serves(rules, result)

  treatment: Treatment = match contract.exception {
    some(name) => rules.exceptions[name]
    none => :counted
  }

  departure = @next_departure(contract.employer, contract.span.first)
  last = min(contract.span.last, departure else calendar.last_day)
  Term { number, contract, treatment, span: Span { first: contract.span.first, last }, departure }
}

fn Dossier.next_departure(self, employer: Str, from: Day) -> Day? {
  @departures
    .filter(left => left.employer == employer and left.last_day >= from)
    .map(left => left.last_day)
    .min()
}

// Fails with the first problem that it finds. `in_order` is the contracts, earliest first.
fn Dossier.check(self, rules: Policy, in_order: [Contract]) {
  proved require is_permutation(in_order, @contracts)
  claim succeeds == @is_valid(rules)

  @check_contracts(rules, in_order)
  @check_departures()
  @check_rehires(rules, in_order)
  @check_notices()
}

fn Dossier.check_contracts(self, rules: Policy, in_order: [Contract]) {
  claim succeeds
    == (in_order.all_distinct(each => each.id)
      and every contract in in_order { @accepts(rules, contract) })

  var ids = Set<Text>()
  for done, contract in in_order {
    invariant every at in 0..done { @accepts(rules, in_order[at]) and ids.has(in_order[at].id) }
    invariant every id in ids {
      any at in 0..done { in_order[at].id == id }
    }

    invariant in_order[..done].all_distinct(each => each.id)

    if not rules.employers.has(contract.employer) {
      fail Problem.unknown_employer(contract.employer)
    }

    if contract.exception is some(name) and not rules.exceptions.has(name) {
      fail Problem.unknown_exception(name)
    }

    // A row that was entered twice, or a lost original, would make the count wrong.
    if not ids.add(contract.id) { fail Problem.repeated_id(contract.id) }
    if contract.kind is :extension and not @has_original(rules, contract) {
      fail Problem.extends_nothing(contract.id)
    }
  }
}

fn Dossier.check_departures(self) {
  claim succeeds == every left in @departures { @contracts.any(each => left.ends(each)) }

  for left in @departures {
    if not @contracts.any(
      each => each.employer == left.employer and each.span.first <= left.last_day
    ) {
      fail Problem.never_hired(left)
    }
  }
}

// The sheet can't tell an extension that was signed before a departure from a rehire.
fn Dossier.check_rehires(self, rules: Policy, in_order: [Contract]) {
  claim succeeds == every contract in in_order {
    every left in @departures { not @lacks_rehire(rules, left, contract) }
  }

  for contract in in_order {
    if @departure_without_rehire(rules, contract) is some(left) {
      fail Problem.extends_after_leaving(contract.id, left)
    }
  }
}

fn Dossier.check_notices(self) {
  if @notices.first_where(given => not @contracts.any(each => given.is_for(each))) is some(stray) {
    fail Problem.stray_notice(stray)
  }
}

fn GivenNotice.is_for(self, contract: Contract) -> Bool {
  @contract == contract.id and @employer == contract.employer
}

// Returns the latest departure before an extension, unless the worker was rehired in between.
fn Dossier.departure_without_rehire(self, rules: Policy, contract: Contract) -> Departure? {
  claim if result is some(left) {
    @departures.has(left) and @lacks_rehire(rules, left, contract)
  }

  claim if result is none {
    every left in @departures { not @lacks_rehire(rules, left, contract) }
  }

  if contract.kind is not :extension { return none }
  latest = try @departures
    .filter(left => left.employer == contract.employer and left.last_day < contract.span.first)
    .max_by(left => left.last_day)
  if @is_rehired(rules, latest, contract) { none } else { latest }
}

// Whether there's an earlier contract to extend.
fn Dossier.has_original(self, rules: Policy, extension: Contract) -> Bool {
  predecessors = rules.employers[extension.employer].succeeds
  @contracts.any(earlier => extension.can_extend(earlier, predecessors))
}

// Whether a contract that the extension could extend began after this departure.
fn Dossier.is_rehired(self, rules: Policy, left: Departure, extension: Contract) -> Bool {
  predecessors = rules.employers[extension.employer].succeeds
  @contracts.any(
    rehire => left.last_day < rehire.span.first and extension.can_extend(rehire, predecessors)
  )
}

fn Contract.can_extend(self, earlier: Contract, predecessors: [Text]) -> Bool {
  earlier.span.first < @span.first
    and (earlier.employer == @employer or predecessors.has(earlier.employer))
}

// By each day up to `today`, the worker had been told just if a notice is dated no later.
pub spec fn Dossier.is_notice_day(self, id: Text, today: Day, found: Day?) -> Bool {
  opaque

  every day: Day {
    (found is some(told) and told <= day)
      == any given in @notices { given.contract == id and given.day <= min(day, today) }
  }
}

// The day of this contract's earliest notice, unless that's after `today`.
pub fn Dossier.notice_day(self, id: Str, today: Day) -> Day? {
  claim never panics
  claim @is_notice_day(id, today, result)

  @notices
    .filter(given => given.contract == id and given.day <= today)
    .map(given => given.day)
    .min()
}

proof fn place_is_rank(in_order: [Contract], at: Int) {
  require 0 <= at < in_order.size
  require every j in 0..in_order.size {
    every i in 0..j { in_order[i].comes_before(in_order[j]) }
  }

  claim at == in_order.count(each => each.comes_before(in_order[at]))
}

pub proof fn ids_differ(rules: Policy, file: Dossier, terms: [Term]) {
  require file.is_valid(rules), file.has_terms(rules, terms)
  claim terms.all_distinct(term => term.contract.id)

  prove file.contracts.all_distinct(each => each.id)
}

pub proof fn employers_are_known(rules: Policy, file: Dossier, terms: [Term]) {
  require file.is_valid(rules), file.has_terms(rules, terms)
  claim every term in terms { rules.employers.has(term.contract.employer) }
}

pub proof fn terms_ignore_notices(
  rules: Policy,
  a: Dossier,
  of_a: [Term],
  b: Dossier,
  of_b: [Term],
) {
  require a.has_terms(rules, of_a), b.has_terms(rules, of_b)
  require a.contracts == b.contracts, a.departures == b.departures
  claim of_a == of_b

  // A term's place is its contract's rank, which is the same in both.
  prove every at in 0..of_a.size { of_a[at].contract == of_b[at].contract }
}
