// Limits, ceilings and caps that are refused, and the nearest ones that aren't.
import random { Rng }
import server/scenarios { CommandResult, run_command, write_file }
import ../by_hand
import ../helpers {
  ada, ann_with, ben, by_size, kit, office_caps, office_ceiling, refused, sample_limits,
  sample_report, with_office, with_samples,
}
import ../invented { BySize, Uses }

// The amounts are a cent apart, so rows often tie, and a ceiling is sometimes below its limit.
fn in_any_order(edit rng: Rng, least: Int) -> BySize {
  rows = List.filled_by(1 + rng.below(7), _ => least + rng.below(4))
  BySize { rows: if rng.chance(0.5) { rows.sorted() } else { rows }, additional: rng.below(3) }
}

test "a mistake in the limits is named, and nobody is screened" with scenarios {
  with_samples(() => {
    write_file("bad", sample_limits.replace("3,2810\n", ""))
    expect run_command("bad applicants")
      == refused("limits: line 4: expected the row for household size 3")
  })
}

test "a mistake in the ceiling's file is named, and nobody is screened" with scenarios {
  with_samples(() => {
    write_file("bad", office_ceiling.replace("3568.00", "3,568"))
    expect run_command("limits applicants --ceiling bad")
      == refused("ceiling: line 3: the limit must be dollars and cents, such as 1650.00")

    expect run_command("limits applicants --ceiling x")
      == CommandResult { exit_code: 2, stderr: "screen: \"x\": no such file or folder\n" }
  })
}

test "a mistake in the caps is named, and nobody is screened" with scenarios {
  with_samples(() => {
    write_file("bad", "kind,monthly_cap\nmedical,200.00\nmedical,300.00\n")
    expect run_command("limits applicants --caps bad")
      == refused("caps: line 3: medical already has a cap")

    write_file("bad", "kind,monthly_cap\nrent,200.00\n")
    expect run_command("limits applicants --caps bad") == refused(
      "caps: line 2: the kind must be child_support, dependent_care, medical or work_expenses"
    )

    expect run_command("limits applicants --caps x")
      == CommandResult { exit_code: 2, stderr: "screen: \"x\": no such file or folder\n" }
  })
}

// The longest list in the samples has two people. One is the opposing party, and is counted here.
test "a ceiling below the limit is refused, at any size up to the longest list's" with scenarios {
  (rows, size) = each(
    ("1,1649.99\nadditional,9000", 1),
    ("1,2640.00\n2,2229.99\nadditional,928.00", 2),
    ("1,1650\n2,2230\nadditional,579.99", 3),
    ("1,0\nadditional,0", 1),
  )
  with_samples(() => {
    write_file("low", by_size + rows)
    expect run_command("limits applicants --ceiling low")
      == refused("ceiling: the ceiling for household size {size} is below the limit")
  })
}

test "a ceiling may equal the limit, and sizes past the longest list aren't checked"
    with scenarios {
  with_samples(() => {
    write_file("equal", by_size + "1,1650\n2,2230\n3,2810\nadditional,0")
    expect run_command("limits applicants --ceiling equal").exit_code == 0
  })
}

test "a limit that falls is refused, however small the households are" with scenarios {
  (rows, size) = each(
    ("1,1650\n2,223\n3,2810\n4,3390\nadditional,580\n", 2),
    ("1,1650.00\n2,2230.00\n3,281.00\n4,3390.00\nadditional,580.00\n", 3),
    ("1,1650\n2,2230\n3,2229.99\n4,339\nadditional,580\n", 3),
  )
  with_samples(() => {
    write_file("limits", by_size + rows)
    write_file("applicants", each(ann_with(people: "[{kit}]"), ann_with(), "[]"))
    expect run_command("limits applicants")
      == refused("limits: the limit for household size {size} is below the one for size {size - 1}")
  })
}

test "a ceiling that falls is refused, though it's above every limit" with scenarios {
  with_samples(() => {
    write_file("limits", by_size + "1,1650.00\n2,1650.00\n3,2810.00\nadditional,0.00\n")
    write_file("ceiling", by_size + "1,2640.00\n2,35680.00\n3,4496.00\nadditional,928.00\n")
    write_file("applicants", ann_with(people: "[{kit}]"))
    expect run_command("limits applicants --ceiling ceiling")
      == refused("ceiling: the ceiling for household size 3 is below the one for size 2")
  })
}

test "a row that no household reaches is compared exactly, however large it is" with scenarios {
  huge = "9".repeat(40)
  with_samples(() => {
    write_file("limits", sample_limits.replace("3390", huge))
    expect run_command("limits applicants") == CommandResult { stdout: sample_report }

    write_file("limits", sample_limits.replace("3390", "{huge}.01\n5,{huge}"))
    expect run_command("limits applicants")
      == refused("limits: the limit for household size 5 is below the one for size 4")
  })
}

test "a mistake in the caps is named before a fall in the limits" with scenarios {
  with_samples(() => {
    write_file("limits", sample_limits.replace("2230", "223.00"))
    write_file("applicants", "[{ada}]")
    write_file("caps", "kind,monthly_cap\nmedical,200.00\nrent,100.00\n")
    expect run_command("limits applicants --caps caps") == refused(
      "caps: line 3: the kind must be child_support, dependent_care, medical or work_expenses"
    )
  })
}

test "a ceiling below its limit is named before a fall in either table" with scenarios {
  (limit, ceiling) = each(("22300", "3568.00"), ("2230", "356.80"), ("22300", "356.80"))
  with_samples(() => {
    write_file("limits", sample_limits.replace("2230", limit))
    write_file("ceiling", office_ceiling.replace("3568.00", ceiling))
    expect run_command("limits applicants --ceiling ceiling")
      == refused("ceiling: the ceiling for household size 2 is below the limit")
  })
}

test "applicants are screened just when no table falls and no ceiling is too low" (seed: u32)
    with scenarios {
  var rng = random.new(seed)
  var office = invented.office(seed, rng.below(3), each(Uses.all))
  office.limits = in_any_order(edit rng, 165_000)
  if office.ceiling is not none { office.ceiling = in_any_order(edit rng, 165_002) }

  with_office(office, () => {
    options = "limits applicants{office.flags()}"
    if by_hand.refusal(office) is some(message) {
      for view in ["", " --compare", " --explain A0"] {
        expect run_command(options + view) == refused(message)
      }
    } else {
      expect run_command(options) == CommandResult { stdout: by_hand.summary(office) }
    }
  })
}

// Every file starts out wrong, and each step mends only the mistake that was just named.
test "mistakes are named one at a time, in a fixed order" with scenarios {
  falling_limits = by_size + "1,1650\n2,1649\nadditional,0\n"
  falling_ceiling = by_size + "1,2640\n2,2639\nadditional,0\n"
  no_heading = "the first line must be household_size,monthly_limit"
  falls = "for household size 2 is below the one for size 1"
  steps: List<(Text, Text, Text)> = [
    (`applicants: "[0].name": can't be blank`, "applicants", ann_with()),
    ("limits: {no_heading}", "limits", falling_limits),
    ("ceiling: {no_heading}", "ceiling", by_size + "1,1649\nadditional,0\n"),
    ("ceiling: the ceiling for household size 1 is below the limit", "ceiling", falling_ceiling),
    ("caps: the first line must be kind,monthly_cap", "caps", office_caps),
    ("limits: the limit {falls}", "limits", sample_limits),
    ("ceiling: the ceiling {falls}", "ceiling", office_ceiling),
    ("no applicant has the id A2", "applicants", "[{ben}]"),
  ]
  command = "limits applicants --ceiling ceiling --caps caps --explain A2"
  with_samples(() => {
    write_file("applicants", ann_with().replace("Ann Reed", " "))
    write_file("limits", "")
    write_file("ceiling", "")
    expect run_command(command)
      == CommandResult { exit_code: 2, stderr: "screen: \"caps\": no such file or folder\n" }

    write_file("caps", "")
    for (message, file, mended) in steps {
      expect run_command(command) == refused(message)
      write_file(file, mended)
    }

    expect run_command(command).exit_code == 0
  })
}
