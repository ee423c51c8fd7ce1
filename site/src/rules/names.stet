// When two ways of writing a name count as the same name.
import unicode
import ./formats

// Returns the form in which names are compared. Capitals and spacing don't matter, and nor does a
// keyboard's choice of apostrophe or hyphen, or a joiner that she can't see to retype.
pub fn comparable(name: Str) -> Text {
  folded = unicode.name_key(visible(formats.tidied(name)))

  // I is the capital of i in English, but of ı in Turkish.
  one_i = without_dots_over_i(folded.replace("ı", "i"))
  straight = one_i.replace("‘", "'").replace("’", "'").replace("ʻ", "'").replace("ʼ", "'")
  one_apostrophe = straight.replace("´", "'").replace("`", "'").replace("＇", "'")
  one_apostrophe.replace("\u{2010}", "-").replace("\u{2011}", "-").replace("\u{2013}", "-")
}

// Whether two names differ only in capitals, the dot of an i, the kind of apostrophe or hyphen, how
// an accent was typed, or characters that can't be seen.
pub spec fn are_alike(one: Str, other: Str) -> Bool { evened_out(one) == evened_out(other) }

// `comparable` is checked against this, so the two mustn't be merged.
spec fn evened_out(name: Str) -> Text {
  without_dots_over_i(unicode.name_key(visible(name)).replace("ı", "i"))
    .replace("‘", "'")
    .replace("’", "'")
    .replace("ʻ", "'")
    .replace("ʼ", "'")
    .replace("´", "'")
    .replace("`", "'")
    .replace("＇", "'")
    .replace("\u{2010}", "-")
    .replace("\u{2011}", "-")
    .replace("\u{2013}", "-")
}

fn visible(name: Str) -> Text {
  unicode.split_where(name, unicode.is_default_ignorable).join("")
}

// The small letter of İ is an i with a separate dot, which may come after another accent.
fn without_dots_over_i(name: Str) -> Text {
  var kept = "", letter: Char = ' '
  for c in unicode.nfd(name).chars {
    if unicode.category(c) != :nonspacing_mark { letter = c }
    if letter != 'i' or c != '\u{307}' { kept.push_char(c) }
  }

  kept
}
