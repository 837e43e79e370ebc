import ./helpers { exceptions }

// Unicode calls these letters: the saltillo, which is an apostrophe, and Arabic's loose accents.
fn is_really_a_sign(c: Char) -> Bool {
  c is '\u{a78b}' | '\u{a78c}' or unicode.nfkd("{c}").starts_with(" ")
}

test "no letter's capital makes another name" {
  expect exceptions("Cased_Letter", c => {
    name = "a{c}a"
    name_key(unicode.upper(name)) == name_key(name) == name_key(unicode.lower(name))
  }) == []
}

// People type all sorts of signs and loose accents for these two.
test "no sign in place of an apostrophe or a dash makes another name" {
  usual = each("O'Vale", "O-Vale")
  property = each("Dash", "Quotation_Mark", "Other_Punctuation", "Modifier_Symbol")
  expect exceptions(property, c => name_key("O{c}Vale") == name_key(usual)) == []
}

test "no space, and no character that doesn't show, makes another name" {
  property = each("White_Space", "Control", "Default_Ignorable_Code_Point")
  expect exceptions(property, c => {
    name_key("{c}Li{c}{c}Na{c}") == name_key(if c.is_space() { "Li Na" } else { "LiNa" })
  }) == []
}

test "one more letter or digit, in any script, makes another name" {
  property = each("Cased_Letter", "Other_Letter", "Number")
  expect exceptions(property, c => {
    (name_key("Li{c}") == name_key("Li"))
      == (unicode.is_default_ignorable(c) or is_really_a_sign(c))
  }) == []
}
