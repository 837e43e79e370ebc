// These call the real table_rules.py. Tables that fall are tried in command/refused_tables.tests.
import ./case { Natural }
import ./helpers { sample_limits }
import ./python { BadTable, TableRules }

fn caps_in(rows: Str) -> List<Natural?> {
  TableRules.monthly_caps("kind,monthly_cap\n{rows}", ["rent", "fuel", "food"])
}

test "caps come in any order, or none, and are spaced as the limits are" {
  expect caps_in("") == [none, none, none]
  expect caps_in("food,0\nrent,400.5") == [40_050, none, 0]
  expect TableRules.monthly_caps("\u{feff}\r\n kind , monthly_cap\r\n,\r\n\"fuel\", 7 \r\n", [
    "fuel",
  ]) == [700]
}

test "a mistake in the caps is refused, with its line" {
  not_dollars = "line 2: the cap must be dollars and cents, such as 400.00"
  (rows, problem) = each(
    ("\nRent,1", "line 3: the kind must be rent, fuel or food"),
    (",1", "line 2: the kind must be rent, fuel or food"),
    ("fuel,1\nrent,2\nfuel,1", "line 4: fuel already has a cap"),
    ("fuel", not_dollars),
    ("fuel,", not_dollars),
    ("fuel,-5", not_dollars),
    ("fuel,1.005", not_dollars),
    ("fuel,1,650", not_dollars),
    ("fuel,92233720368547758.08", "line 2: the cap is too large"),
  )
  _ = caps_in(rows) catch e {
    expect e.message == problem
    return
  }

  expect false
}

test "the caps need their heading" {
  expect TableRules.monthly_caps(each("", "fuel,1", sample_limits), ["fuel"]) fails BadTable {
    message: "the first line must be kind,monthly_cap",
  }
}
