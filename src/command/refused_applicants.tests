// What's said of a file of applicants that's refused. src/intake.tests has which files those are.
import json
import server/scenarios { CommandResult, run_command, write_file }
import ../helpers { ann_with, kit, refused, sample_applicants, with_samples }

// It has an object in every place where one can be, and no two are alike.
const full_case = `
  [{"id": "A1", "name": "Ann",
    "income": [
      {"source": "wages", "amount": {"low": 1, "high": 2}, "per": "week"},
      {"source": "tips", "weeks": 8, "payments": [{"low": 3, "high": 4}]}],
    "people": [
      {"name": "Rex", "relationship": "partner", "opposing_party": true,
       "nights": {"low": 5, "high": 6},
       "income": [
         {"source": "salary", "amount": {"low": 7, "high": 8}, "per": "year"},
         {"source": "odd jobs", "weeks": 4, "payments": [{"low": 9, "high": 10}]}]}],
    "deductions": [{"kind": "medical", "amount": {"low": 11, "high": 12}, "per": "month"}]}]
  `

// An object of a file, with its place. `text` and the fields' values are JSON with no spaces.
data Object { place: Text, text: Text, fields: List<(Text, Text)> }

fn objects_in(node: json.Node, place: Str = "") -> List<Object> {
  var found = List<Object>()
  if node.as_list() is some(items) {
    for at, item in items.list() { found.append(objects_in(item, "{place}[{at}]")) }
  }

  if node.as_object() is some(members) {
    found.push(Object {
      place,
      text: node.json(),
      fields: members.map(field => ("{field.name}", field.value.json())),
    })

    for field in members {
      found.append(objects_in(field.value, "{place}.{field.name}"))
    }
  }

  found
}

fn full_case_objects() -> List<Object> { objects_in(json.parse(full_case).root()) }

// Screens the full case, with other fields in one of its objects.
fn screen_with(object: Object, fields: [(Text, Text)]) -> CommandResult {
  var changed = json.object()
  for (name, value) in fields { changed = changed.raw(name, value) }
  write_file(
    "applicants",
    json.parse(full_case).root().json().replace(object.text, changed.finish()),
  )
  run_command("limits applicants")
}

test "a mistake in the applicants is named, and nobody is screened" with scenarios {
  with_samples(() => {
    write_file("bad", sample_applicants.replace(`"nights": 182`, `"nights": 400`))
    expect run_command("limits bad")
      == refused(`applicants: "[6].people[0].nights": must be a whole number from 0 to 366`)

    expect run_command("limits x")
      == CommandResult { exit_code: 2, stderr: "screen: \"x\": no such file or folder\n" }
  })
}

test "a refused field's message says what to mend" with scenarios {
  (typed, mistyped, message) = each(
    (`"id": "A1"`, `"id": "A1", "phone": "555-0100"`, `"[0].phone": isn't allowed here`),
    (`"name": "Ann`, `"nmae": "Ann`, `"[0].nmae": isn't allowed here. Did you mean name?`),
    (`"month"`, `"week", "weeks": 8`, `"[0].income[0]": mixes regular and irregular pay`),
    (
      `"nights": 365`,
      `"nights": 365, "opposing_party": null`,
      `"[0].people[0].opposing_party": must be true or false`,
    ),
  )
  with_samples(() => {
    write_file("applicants", ann_with(people: "[{kit}]").replace(typed, mistyped))
    expect run_command("limits applicants") == refused("applicants: {message}")
  })
}

test "the first unknown field is named wherever it is, and its value never is" with scenarios {
  name = each("phone", "date of birth", "טלפון")
  value = each(`"555-0100"`, "null", `{"private": 64000}`)
  with_samples(() => {
    for object in full_case_objects() {
      for at in 0..=object.fields.size {
        var fields = object.fields + [("another", "1")]
        fields.insert(at, (name, value))
        expect screen_with(object, fields)
          == refused("applicants: \"{object.place}.{name}\": isn't allowed here")
      }
    }
  })
}

test "a field that may be left out is never said to be needed" with scenarios {
  value = each("null", `""`, "0", "[]", `{}`)
  with_samples(() => {
    for object in full_case_objects() {
      for (name, _) in object.fields {
        others = object.fields.filter(field => field.0 != name)
        if screen_with(object, others).exit_code != 0 { continue }

        said = screen_with(object, others + [(name, value)]).stderr
        expect not said.contains("{name}\": is needed")
      }
    }
  })
}

test "an income is called mixed just when it has a field of each kind of pay" with scenarios {
  regular = each("", "amount", "per", "amount per")
  irregular = each("", "weeks", "payments", "weeks payments")
  value = each("1", "null")
  var fields: List<(Text, Text)> = [("source", `"pay"`)]
  for name in "{regular} {irregular}".words() { fields.push((name, value)) }

  with_samples(() => {
    for object in full_case_objects().filter(object => object.fields[0].0 == "source") {
      mixed = refused("applicants: \"{object.place}\": mixes regular and irregular pay")
      expect (screen_with(object, fields) == mixed) == (regular != "" and irregular != "")
    }
  })
}

test "the opposing party can't be listed again in other capitals and signs" with scenarios {
  applicants = `
    [
      {"id": "Y1", "name": "Cora Vale", "deductions": [],
       "people": [
         {"name": "Rex O'Vale", "relationship": "partner", "nights": 365, "opposing_party": true,
          "income": [{"source": "salary", "amount": 64000, "per": "year"}]},
         {"name": "REX  O\u2019VALE", "relationship": "partner", "nights": 365,
          "income": [{"source": "salary", "amount": 64000, "per": "year"}]}],
       "income": [{"source": "wages", "amount": 1000, "per": "month"}]}
    ]
    `
  with_samples(() => {
    write_file("applicants", applicants)
    expect run_command("limits applicants")
      == refused(`applicants: "[0].people[1].name": is already listed in this case`)
  })
}
