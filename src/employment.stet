// All that one person has built up with one employer.
import ./calendar { Day, Span }
import ./chain { Chain, Limit, Limits, Link }
import ./coverage { is_covered }
import ./dossier { Term }

pub data Permanence {
  since: Day,
  limit: Limit,
  until: Day?,  // Only a departure ends it. The end date on the paperwork doesn't.
}

pub fn Permanence.last_day(self) -> Day { @until else calendar.last_day }

fn Permanence.span(self) -> Span { Span { first: @since, last: @last_day() } }

pub fn Permanence.has(self, day: Day) -> Bool {
  // The rulebook relies on this too. The day of leaving is included, and without one there's no
  // end.
  claim result == (@since <= day and (@until is not some(left) or day <= left))

  @since <= day <= @last_day()
}

// Of two grounds for one employment's permanence, the earlier stands, and on a tie the count does.
pub spec fn Permanence.prevails_over(self, other: Permanence) -> Bool {
  @until == other.until
    and (@since < other.since
      or @since == other.since and (@limit is :contracts or other.limit is :duration))
}

pub type Employment {
  pub readonly chains: List<Chain> = [],            // The last one is the current one.
  pub readonly permanences: List<Permanence> = [],  // A departure and a rehire can start another.
  pub readonly counted_until: Day? = none,          // The latest end of a counted contract here.

  // From each term's first day to the end of its chain as it was then. `chains` can't tell this,
  // since a chain may have taken over its earlier links long after they began.
  pub readonly chained_then: List<Span> = [],
}
  // An employment becomes permanent only once before each departure.
  claim @permanences.all_distinct(permanence => permanence.until)

pub fn Employment.new() -> Employment { Employment {} }

pub spec fn Employment.is_permanent_on(self, day: Day) -> Bool {
  any permanence in @permanences { permanence.has(day) }
}

// The permanence that no departure has ended, even if it has yet to begin.
pub fn Employment.lasting_permanence(self) -> Permanence? {
  @permanences.first_where(permanence => permanence.until is none)
}

pub spec fn Employment.has_linked(self, link: Link) -> Bool {
  any kept in @chains { kept.links.has(link) }
}

pub fn Employment.links_since(self, since: Day) -> List<Link> {
  claim every link: Link {
    result.has(link) == (since <= link.span.first and @has_linked(link))
  }

  var found = List<Link>()
  for kept in @chains { found.extend(kept.links) }
  found.retain(link => since <= link.span.first)
  found
}

// Each question about breaks has its own set of days. Both have the days of permanent work, even
// after its paperwork has run out.
pub type DaySet =
  // How far back does a new contract's chain reach? These days can't be part of a break: all that
  // each chain spans. They're for a replay that has just got to that contract.
  | service
  // When could a fresh chain begin? Not on these days, or within the break after one. They're for a
  // finished replay, so they come from `chained_then`, which later hires don't stretch back.
  | blocking

pub spec fn Employment.has_day(self, set: DaySet, day: Day) -> Bool {
  @is_permanent_on(day) or match set {
    :service => any kept in @chains { kept.extends_over(day) }
    :blocking => is_covered(@chained_then, day)
  }
}

pub fn Employment.days(self, set: DaySet) -> List<Span> {
  claim every day: Day { is_covered(result, day) == @has_day(set, day) }

  permanent = @permanences.map(each => each.span())
  match set {
    :service => @chains.filter_map(kept => kept.extent()) + permanent
    :blocking => @chained_then + permanent
  }
}

// Whether the chain that `term` begins with exceeds that limit on that day, during counted work.
pub spec fn Employment.is_set_off(
  self,
  limits: Limits,
  term: Term,
  current: Chain,
  ground: Permanence,
) -> Bool {
  @counted_until is some(last)
    and term.span.first <= ground.since <= last
    and ground.until == term.departure
    and current.exceeds(limits, ground.limit, ground.since)
}

// How an employment that `was` changes with a term. Each permanence names a limit that's exceeded
// on its first day, the best ground is kept, and a post under an exception is never counted work.
pub spec fn Employment.takes_in(
  self,
  was: Employment,
  limits: Limits,
  term: Term,
  current: Chain,
) -> Bool {
  @chains.last() == current
    and (every kept in @chains { kept == current or was.chains.has(kept) })
    and (every earlier in was.chains {
      @chains.has(earlier) or every link in earlier.links { current.links.has(link) }
    })
    and (every kept in @permanences {
      was.permanences.has(kept) or @is_set_off(limits, term, current, kept)
    })
    and (every ground: Permanence {
      if was.permanences.has(ground) or @is_set_off(limits, term, current, ground) {
        any kept in @permanences { kept.prevails_over(ground) }
      }
    })
    and (every day: Day {
      is_covered(@chained_then, day)
        == (is_covered(was.chained_then, day)
          or term.span.first <= day and current.lasts_until(day))
    })
    and @counted_until
      == if term.treatment is :counted {
        some(max(term.span.last, was.counted_until else term.span.last))
      } else {
        was.counted_until
      }
}

// Takes in a term with this employer, along with the chain that it's part of on its first day.
pub fn Employment.begin(edit self, limits: Limits, term: Term, take current: Chain) {
  claim @takes_in(old self, limits, term, old current)

  // No paperwork takes away a day of permanence.
  claim every day: Day {
    if (old self).is_permanent_on(day) { @is_permanent_on(day) }
  }

  // From a day of a counted term on which a limit is exceeded, the worker is permanent until
  // leaving.
  claim if term.treatment is :counted {
    every over: Day, day: Day {
      if term.span.has(over)
          and not (old current).is_within(limits, over)
          and over <= day <= (term.departure else calendar.last_day) {
        @is_permanent_on(day)
      }
    }
  }

  // Nobody becomes permanent before a limit is exceeded.
  claim every day: Day {
    if @is_permanent_on(day) and not (old self).is_permanent_on(day) {
      any over in term.span.first..=day { not (old current).is_within(limits, over) }
    }
  }

  if term.treatment is :counted {
    @counted_until = max(term.span.last, @counted_until else term.span.last)
  }

  // This looks past the term's own end, since a longer contract may be running beside it.
  if @counted_until is some(last) and term.span.first <= last {
    if current.first_excess(limits, Span { first: term.span.first, last }) is some(excess) {
      @make_permanent(Permanence { since: excess.day, limit: excess.limit, until: term.departure })
    }
  }

  extent = current.extent() else panic("a chain holds its own term")
  @chained_then.push(Span { first: term.span.first, last: extent.last })
  @make_current(current)
}

// Two permanences that end at the same departure are the same employment, so the earlier one
// stands. If they begin on the same day, the number of contracts is the limit that's named.
fn Employment.make_permanent(edit self, added: Permanence) {
  claim every day: Day {
    @is_permanent_on(day) == ((old self).is_permanent_on(day) or added.has(day))
  }

  claim every kept in @permanences { kept == added or (old @permanences).has(kept) }
  claim any kept in @permanences { kept.prevails_over(added) }
  claim every ground in old @permanences {
    any kept in @permanences { kept.prevails_over(ground) }
  }

  at = @permanences.find_where(each => each.until == added.until)
    else return @permanences.push(added)
  since = @permanences[at].since
  if added.since < since or added.since == since and added.limit is :contracts {
    @permanences[at] = added
  }
}

// Earlier chains are kept, unless they live on in the new one.
fn Employment.make_current(edit self, take current: Chain) {
  links = Set.of(current.links)
  @chains.retain(earlier => not earlier.links.all(link => links.has(link)))
  @chains.push(current)
}
