// What an office holds its applicants to. Amounts are in cents a month.
import ./case { Natural }

pub type Policy {
  pub readonly limits: List<Natural>,  // `limits[n]` is for the applicant and n other people.
}

pub fn Policy.new(take limits: List<Natural>) -> Policy { Policy { limits } }
