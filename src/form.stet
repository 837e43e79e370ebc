// The terms that the claims about reading use. They say what the applicants' file leaves out and
// whom it marks, from README.md's account of it, and call none of the code that they judge.
import json { Node }
import ./case { Case, Entry, Person }
import ./truth { has_missing, is_unknown_total }

pub spec fn item_count(list: Node) -> Int {
  json.item_offsets(list.document_text(), list.offset()).size
}

pub spec fn has_no_top(amount: Node) -> Bool {
  not amount.has_value() or (amount.value() is :object(_) and not amount.at("high").has_value())
}

pub spec fn leaves_out_a_payment(source: Node) -> Bool {
  payments = source.at("payments")
  any k in 0..item_count(payments) { has_no_top(payments.item(k)) }
}

pub spec fn leaves_out_an_amount(entry: Node) -> Bool {
  if entry.get("payments") is none {
    has_no_top(entry.at("amount"))
  } else {
    leaves_out_a_payment(entry)
  }
}

pub spec fn leaves_out_income(list: Node) -> Bool {
  not list.has_value() or any k in 0..item_count(list) { leaves_out_an_amount(list.item(k)) }
}

pub spec fn leaves_out_a_deduction(list: Node) -> Bool {
  not list.has_value() or any k in 0..item_count(list) { has_no_top(list.item(k).at("amount")) }
}

// So under caps every cost has a kind, once an unknown total is itemized.
pub spec fn keeps_kinds(list: Node, costs: [Entry]) -> Bool {
  if list.has_value() {
    every cost in costs { cost.kind is not none }
  } else {
    is_unknown_total(costs)
  }
}

pub spec fn is_person_in(listed: Node, person: Person) -> Bool {
  person.is_opposing_party == (listed.at("opposing_party").value() is :bool(true))
    and has_missing(person.income) == leaves_out_income(listed.at("income"))
}

pub spec fn is_case_in(applicant: Node, case: Case) -> Bool {
  people = applicant.at("people")
  has_missing(case.income) == leaves_out_income(applicant.at("income"))
    and has_missing(case.deductions) == leaves_out_a_deduction(applicant.at("deductions"))
    and keeps_kinds(applicant.at("deductions"), case.deductions)
    and case.people.size == item_count(people)
    and every k, person in case.people { is_person_in(people.item(k), person) }
}
