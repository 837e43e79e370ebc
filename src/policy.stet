// What an office holds its applicants to. Amounts are in cents a month.
import ./case { DeductionKind, Natural }

// The most that's deducted for each kind. A kind that isn't here has no cap.
pub type Caps = Map<DeductionKind, Natural>

// In each list, item n is for the applicant and n other people.
pub type Policy {
  pub readonly limits: List<Natural>,
  pub readonly ceilings: List<Natural>?,  // Nothing is deducted from a gross income over these.
  pub readonly caps: Caps?,
}
  // So whoever is over a ceiling is over the limit too.
  claim if @ceilings is some(ceilings) { are_at_least(ceilings, @limits) }

spec fn are_at_least(ceilings: [Natural], limits: [Natural]) -> Bool {
  ceilings.size == limits.size and every n in 0..limits.size { ceilings[n] >= limits[n] }
}

pub fn Policy.new(take limits: List<Natural>) -> Policy {
  Policy { limits, ceilings: none, caps: none }
}

pub data CeilingBelowLimit { household_size: Int }

pub fn Policy.with_ceilings(take self, take ceilings: List<Natural>) -> Policy {
  require ceilings.size == @limits.size

  claim succeeds == are_at_least(old ceilings, old @limits)
  claim if succeeds {
    result.limits == old @limits
      and result.ceilings == old ceilings
      and identical(result.caps, old @caps)
  }

  for others, limit in @limits {
    if ceilings[others] < limit { fail CeilingBelowLimit { household_size: others + 1 } }
  }

  Policy { ..self, ceilings }
}

pub fn Policy.with_caps(take self, take caps: Caps) -> Policy { Policy { ..self, caps } }

pub fn Policy.ceiling(self, others: Size) -> Natural? { (try @ceilings)[others] }
