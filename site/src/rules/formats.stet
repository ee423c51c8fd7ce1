// Each function here reads one kind of answer as a person might type it, and returns the single
// spelling that the documents use, or none if it isn't that kind of answer.
import email { Email }
import time { Date }
import unicode

type Dollars = Decimal(2)

const month_names: List<Text> = [
  "January", "February", "March", "April", "May", "June",
  "July", "August", "September", "October", "November", "December",
]

// Keeps what a page would show of the text, so that nothing else counts as a change of wording.
// Pasted text often has more, such as a mark of direction that would turn a whole paragraph round.
pub fn tidied(typed: Str) -> Text {
  var kept = ""
  for c in typed.chars {
    if c.is_space() or unicode.category(c) == :control {
      kept.push(' ')
    } else if not unicode.is_default_ignorable(c) or may_shape(c, kept) {
      kept.push_char(c)
    }
  }

  unicode.words(kept).join(" ")
}

// In scripts such as Persian and Japanese, an invisible joiner or variation selector changes the
// shape of the letter before it. No ASCII letter needs one.
fn may_shape(invisible: Char, before: Str) -> Bool {
  last_byte = before.bytes.last() else return false
  is_joiner = invisible is '\u{200c}' | '\u{200d}' | '\u{180e}'
  last_byte >= 128 and (is_joiner or unicode.category(invisible) == :nonspacing_mark)
}

pub fn words(typed: Str) -> Text? {
  claim if result is some(spelled) { spelled == tidied(typed) }

  text = tidied(typed)
  for c in text.chars {
    if unicode.is_letter(c) { return text }
  }

  none
}

// A code, such as a license number or a shoe size, may be all digits.
pub fn code(typed: Str) -> Text? {
  if typed.bytes.any(byte => byte.is_digit()) { tidied(typed) } else { words(typed) }
}

pub fn email_address(typed: Str) -> Text? { "{try Email.read(tidied(typed))}" }

// Returns the digits of a number that may be written with spaces, dashes, dots or parentheses.
fn digits_of(typed: Str) -> Text? {
  var digits = ""
  for c in tidied(typed).chars {
    match c {
      '0'..='9' => digits.push_char(c)
      ' ' | '-' | '.' | '(' | ')' => {}
      else => return none
    }
  }

  digits
}

// Puts a digit in place of each #, or returns none if there are too many or too few.
fn in_pattern(pattern: Str, digits: Str) -> Text? {
  var spelled = "", used = 0
  for c in pattern.chars {
    if c == '#' {
      spelled.push_char(Char(try digits.bytes.get(used)))
      used += 1
    } else {
      spelled.push_char(c)
    }
  }

  if used == digits.size { spelled } else { none }
}

pub fn phone(typed: Str) -> Text? {
  number = tidied(typed)
  digits = try digits_of(number.strip_prefix("+") else number)
  if number.starts_with("+") and not digits.starts_with("1") {
    // Whether a 0 in parentheses is dialed from here depends on the country.
    if number.replace(" ", "").contains("(0") { return none }
    return if 8 <= digits.size <= 15 { "+{digits}" } else { none }
  }

  // No area code begins with 0 or 1.
  national = digits.strip_prefix("1") else digits[..]
  if national.first_bytes(1) is "0" | "1" { return none }
  in_pattern("(###) ###-####", national)
}

pub fn social_security_number(typed: Str) -> Text? {
  in_pattern("###-##-####", try digits_of(typed))
}

// A routing number's check digit catches any one digit that's mistyped.
pub fn routing_number(typed: Str) -> Text? {
  digits = try digits_of(typed)
  if digits.size != 9 { return none }
  weights = [3, 7, 1]
  var total = 0
  for at, digit in digits.bytes { total += (Int(digit) - Int('0')) * weights[at % 3] }

  if total > 0 and total % 10 == 0 { digits } else { none }
}

pub fn account_number(typed: Str) -> Text? {
  digits = try digits_of(typed)
  if 4 <= digits.size <= 17 { digits } else { none }
}

pub fn count(typed: Str) -> Text? {
  // The only count is of dependents, and more than 99 is a slip.
  claim if result is some(spelled) {
    any number in 0..=99 { spelled == "{number}" }
  }

  number = try tidied(typed).parse_digits(10)
  if number <= 99 { "{number}" } else { none }
}

pub fn money(typed: Str) -> Text? {
  text = tidied(typed)
  (before_point, after_point) = (text.strip_prefix("$") else text).trim().cut('.')
  cents = after_point else ""
  dollars = if before_point.is_empty() and not cents.is_empty() { "0" } else { before_point }

  // Someone who types 1.500 may well mean $1,500.
  if cents.size > 2 or not cents.bytes.all(byte => byte.is_digit()) { return none }
  amount = try Dollars.read("{dollars.replace(",", "")}.{cents}")
  if not dollars.bytes.any(byte => byte.is_digit()) or amount.units < 0 { return none }
  whole = (amount.units / 100).with_commas()

  // Someone who types 12,50 doesn't mean $1,250, so a comma has to be between thousands.
  if dollars.has(',') and dollars != whole { return none }
  "${whole}.{(amount.units % 100).zero_pad(2)}"
}

pub fn date(typed: Str) -> Text? { long_date(try parse_date(typed)) }

// This doesn't follow the browser's language, or changing that would reword a signed document.
pub fn long_date(day: Date) -> Text { "{month_names[day.month - 1]} {day.day}, {day.year}" }

// Reads 1/8/2027 with the month first, 2027-01-08, Jan 8th, 2027 or 8 January 2027.
pub fn parse_date(typed: Str) -> Date? {
  text = tidied(typed)
  parts = unicode.split_where(text, c => c is ' ' | '/' | '-' | ',' | '.')
  [first, second, third] = parts.filter(part => not part.is_empty()) else return none
  if first.size == 4 and first.parse_digits(10) is not none {
    return date_from(first, second, third)
  }

  if month_named(second) is not none { return date_from(third, second, first) }
  date_from(third, first, second)
}

fn date_from(year: Str, month: Str, day: Str) -> Date? {
  year_number = try year.parse_digits(10)
  if year_number < 1900 { return none }
  month_number = month_named(month) else try month.parse_digits(10)
  Date.of(year_number, month_number, try day_number(day))
}

fn day_number(day: Str) -> Int? {
  (digits, ending) = unicode.split_suffix_where(day, unicode.is_letter)
  if ending.lower_ascii() is not "" | "st" | "nd" | "rd" | "th" { return none }
  digits.parse_digits(10)
}

fn month_named(word: Str) -> Int? {
  if word.size < 3 { return none }
  1 + try month_names.find_where(name => name.lower_ascii().starts_with(word.lower_ascii()))
}
