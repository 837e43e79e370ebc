// Works out each size that a household could be, and its income at that size.
import ./case { Person }
import ./extremes { Aim, can_reach, is_share_of }
import ./income { Range }
import ./truth { TruePerson, is_member, member_count, members_income, person_allows, true_total }

// What one person adds to the household, with their yearly income.
pub type Share = certain(Range) | possible(Range) | nothing

// `incomes[k]` covers the household's yearly income if it has `smallest + k` people.
pub data Possibilities { smallest: Size, incomes: List<Range> }

pub spec fn Share.allows(self, real: TruePerson) -> Bool {
  match self {
    :certain(range) => is_member(real) and range.covers(true_total(real.income))
    :possible(range) => range.covers(true_total(real.income))
    :nothing => not is_member(real)
  }
}

pub spec fn Share.has_no_top(self) -> Bool {
  self is :certain(range) | :possible(range) and range.high is none
}

pub spec fn Share.is_exact(self) -> Bool {
  self is :nothing or (self is :certain(range) and range.high == range.low)
}

pub fn share_of(person: Person) -> Share {
  claim every real: TruePerson {
    if person_allows(person, real) { result.allows(real) }
  }

  claim is_share_of(result, person)

  match person.membership() {
    :member => :certain(income.total(person.income))
    :uncertain => :possible(income.total(person.income))
    :opposing_party | :not_family | :lives_elsewhere => :nothing
  }
}

// Each size is reached with the uncertain person, from the size below, or else without them.
fn with_possible_member(incomes: [Range], theirs: Range) -> List<Range> {
  List.filled_by(incomes.size + 1, k => {
    if k == 0 {
      incomes[0]
    } else if k == incomes.size {
      incomes[k - 1].plus(theirs)
    } else {
      incomes[k].or_else(incomes[k - 1].plus(theirs))
    }
  })
}

pub spec fn shares_allow(shares: [Share], real: [TruePerson]) -> Bool {
  shares.size == real.size and every i in 0..shares.size { shares[i].allows(real[i]) }
}

pub spec fn accounts_for(smallest: Int, incomes: [Range], own: Range, real: [TruePerson]) -> Bool {
  k = 1 + member_count(real) - smallest
  0 <= k < incomes.size
    and incomes[k].low <= own.low + members_income(real)
    and if incomes[k].high is some(high) {
      own.high is some(own_high) and own_high + members_income(real) <= high
    } else {
      true
    }
}

// `own` is the applicant's income, and `shares` has everyone else's.
pub fn possibilities(own: Range, shares: [Share]) -> Possibilities {
  claim result.smallest >= 1 and result.incomes.size >= 1
  claim result.smallest + result.incomes.size <= shares.size + 2
  claim every real: List<TruePerson> {
    if shares_allow(shares, real) { accounts_for(result.smallest, result.incomes, own, real) }
  }

  // No row is wider than it has to be.
  claim every aim: Aim {
    every k, range in result.incomes { can_reach(range, own, shares, result.smallest - 1 + k, aim) }
  }

  claim if own.high is none or shares.any(share => share.has_no_top()) {
    result.incomes[result.incomes.size - 1].high is none
  }

  claim if own.high == own.low and shares.all(share => share.is_exact()) {
    result.incomes.size == 1 and result.incomes[0].high == result.incomes[0].low
  }

  var smallest: Size = 1, incomes: List<Range> = [own]
  for at, share in shares {
    invariant smallest >= 1 and incomes.size >= 1 and smallest + incomes.size <= at + 2

    // Some row holds the true size and income of the people so far.
    invariant every real: List<TruePerson> {
      if shares_allow(shares, real) { accounts_for(smallest, incomes, own, real[..at]) }
    }

    // Each end of each row is reached by some choice among the people so far.
    invariant every aim: Aim {
      every k, range in incomes { can_reach(range, own, shares[..at], smallest - 1 + k, aim) }
    }

    match share {
      :certain(theirs) => {
        smallest += 1
        incomes = incomes.map(range => range.plus(theirs))
      }
      :possible(theirs) => incomes = with_possible_member(incomes, theirs)
      :nothing => {}
    }
  }

  Possibilities { smallest, incomes }
}
