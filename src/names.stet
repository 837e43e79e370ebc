// Says when two names read as one, and when a name doesn't show at all.
import unicode

// Two names have the same key if a caseworker would read them as one: they differ only in capitals,
// in what's between their words, in characters that don't show, or in the style of a letter.
pub fn name_key(name: Str) -> Text {
  var plain = "", base: Char = ' '
  for c in unicode.fold_full(unicode.nfkd(name)).chars {
    if is_unseen(c) { continue }

    if unicode.category(c) == :nonspacing_mark {
      if mark_counts(base, c) { plain.push_char(c) }
    } else {
      base = plain_char(c)
      plain.push_char(base)
    }
  }

  unicode.name_key(unicode.words(plain).join(" "))
}

pub fn is_invisible(name: Str) -> Bool { name.chars.all(c => c.is_space() or is_unseen(c)) }

fn is_unseen(c: Char) -> Bool {
  unicode.is_default_ignorable(c) or (unicode.category(c) == :control and not c.is_space())
}

// Every sign becomes a space, so there's no list of apostrophes and dashes to keep complete.
fn plain_char(c: Char) -> Char {
  match c {
    'ı' => 'i'                                 // Both have the capital I.
    '\u{2b9}'..='\u{2bf}' | '\u{a78c}' => ' '  // Unicode calls these apostrophes letters.
    else => if unicode.is_punctuation_or_symbol(c) { ' ' } else { c }
  }
}

fn mark_counts(base: Char, mark: Char) -> Bool {
  match (base, mark) {
    (' ', _) => false                // A loose accent, typed for an apostrophe.
    ('i', '\u{307}') => false        // The dot that Turkish keeps on a capital i.
    ('α'..='ω', '\u{301}') => false  // The accent that Greek leaves off its capitals.
    else => true
  }
}
