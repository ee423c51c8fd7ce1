test "words lose their extra spaces, and need a letter" {
  expect words("  Maya \u{a0}\tOkafor\n") == "Maya Okafor"
  expect words("李明") == "李明"
  expect words(each("", "  ", "--", "________", "12")) is none
}

expect words("Maya\x00Okafor\x00") == "Maya Okafor"
expect code(" 8.5 ") == "8.5"
expect code(each("", "--")) is none

test "an email address is kept in lower case" {
  expect email_address(" Maya@Example.com ") == "maya@example.com"
  expect email_address(each("", "maya", "maya@", "ma ya@example.com")) is none
}

test "a phone number has one spelling" {
  typed = each("5035550142", "503.555.0142", "1 503 555 0142", "+1 (503) 555-0142")
  expect phone(typed) == "(503) 555-0142"
}

expect phone("+44 20 7946 0958") == "+442079460958"
expect phone(each("", "555-0142", "50355501422", "+44 20", "503555014x", "+")) is none
expect phone(each("11035550142", "+1 103 555 0142", "(103) 555-0142")) is none

expect social_security_number(each("000123456", "000 12-3456")) == "000-12-3456"
expect social_security_number(each("00012345", "0001234567")) is none

test "a routing number with any one digit wrong is refused" {
  right = "123456780"
  at = each(0..9)
  typed = "{right[..at]}{each(0..10)}{right[at + 1..]}"
  expect (routing_number(typed) is not none) == (typed == right)
}

expect routing_number(each("000000000", "12345678", "1234567800")) is none
expect account_number("0012-3456") == "00123456"
expect account_number(each("123", "123456789012345678", "12ab34")) is none
expect count(" 02 ") == "2"
expect count(each("", "-1", "1.5", "two")) is none

test "money is in dollars and cents" {
  expect money("0") == "$0.00"
  expect money("12.5") == "$12.50"
  expect money(each("1250.05", "$1,250.05")) == "$1,250.05"
}

expect money(each("", "$", "-5", "1.234", "12,50", "1.2,5", "99999999999999999999")) is none

test "a date has one spelling" {
  typed = each("6/8/2027", "06-08-2027", "2027-06-08", "jun. 8 2027", "June 8, 2027", "8 JUNE 2027")
  expect date(typed) == "June 8, 2027"
}

expect date("2/29/2028") == "February 29, 2028"
expect date(each("", "2/29/2027", "13/1/2027", "1/8/27", "1/8", "Ju 8 2027", "1/8/20277")) is none

test "a date reads back from its own spelling" (days: u16) {
  day = Date { year: 1900, month: 1, day: 1 }.plus_days(days) else panic("it's before 2100")
  expect parse_date(long_date(day)) == day
}

// Random text is hardly ever a number, so these build theirs from digits. A spelling that lost or
// changed one would have her sign for the wrong number, and would hide a correction.
type Digit = u8 where it <= 9

fn digits_from(digits: [Digit], size: Int) -> Text {
  (digits.map(digit => "{digit}").join("") + "73829104658372910465")[..size]
}

test "a phone number keeps its digits, and reads back from its own spelling" (digits: List<Digit>) {
  number = digits_from(digits, 10)
  spelled = "({number[..3]}) {number[3..6]}-{number[6..]}"

  // An area code begins with a digit from 2 to 9.
  expected = if number[0] is '2'..='9' { some(spelled) } else { none }
  for typed in [number, "1{number}", "+1 {number}", spelled] { expect phone(typed) == expected }

  for size in 1..20 {
    abroad = "+4{digits_from(digits, size - 1)}"
    expect phone(abroad) == if 8 <= size <= 15 { some(abroad) } else { none }
  }
}

test "a tax or account number keeps its digits, and needs the right count" (digits: List<Digit>) {
  for size in 0..20 {
    number = digits_from(digits, size)
    expect account_number(number) == if 4 <= size <= 17 { some(number) } else { none }
    expect social_security_number(number)
      == if size == 9 { some("{number[..3]}-{number[3..5]}-{number[5..]}") } else { none }
  }
}

test "money keeps its value" (whole: u32, dimes: Digit, pennies: Digit) {
  typed = "{whole}.{dimes}{pennies}"
  spelled = money(typed) else ""
  expect spelled.replace(",", "") == "${typed}" and money(spelled) == spelled
}

test "a count keeps its value, and is refused just when it's over 99" (large: u32) {
  for number in List.filled_by(200, small => small) + [Int(large)] {
    expect count("0{number}") == if number <= 99 { some("{number}") } else { none }
  }
}

test "each month is spelled and read by its own name" {
  names = "January February March April May June July August September October November December"
  for at, name in names.words().list() {
    expect date("{at + 1}/2/2027") == "{name} 2, 2027"
    expect date("2 {name[..3]} 2027") == "{name} 2, 2027"
  }
}

expect money(each("+", "-", "$-")) is none

// The 0 is left out when calling Britain from abroad, but not Italy, so she has to choose.
expect phone("+44 (0)20 7946 0958") is none

test "a 0 that she put in parentheses never becomes part of a number abroad" (digits: List<Digit>) {
  number = digits_from(digits, 9)
  for country in ["7", "39", "44", "353"] {
    for optional in ["(0)", " (0) ", " ( 0 )", "-(0)-", " (020) "] {
      expect phone("+{country}{optional}{number}") is none
    }

    expect phone("+{country} (20) {number}") == "+{country}20{number}"
    expect phone("+{country} 0{number}") == "+{country}0{number}"
  }
}

test "no area code begins with 0" {
  expect phone(each("0412 345 678", "0035550142", "+1 041 234 5678")) is none
  expect phone("+61 412 345 678") == "+61412345678"
}

test "a point between thousands isn't taken for cents" {
  expect money(each("1.500", "1.000")) is none
  expect money("1.5") == "$1.50" and money("1,500") == "$1,500.00"
}

test "an amount is read just when its point has at most two digits after it, and nothing else" {
  marks: List<Text> = ["", "0", "5", "e", "+", "-", ",", "."]
  cents = each(marks) + each(marks) + each(marks)
  are_cents = cents.size <= 2 and cents.bytes.all(byte => byte.is_digit())
  for dollars in ["0", "1", "1,250"] {
    expected = if are_cents { some("${dollars}.{(cents + "00")[..2]}") } else { none }
    expect money("{dollars}.{cents}") == expected
    expect money("{dollars}.{cents}000") is none
  }
}

test "an amount reads the same with a dollar sign, a space after that, or no 0 before its point" {
  sign = each("", "$", "$ ", " $\u{a0} ")
  for cents in 0..100 {
    spelled = "$0.{cents.zero_pad(2)}"
    expect money("{sign}.{cents.zero_pad(2)}") == spelled and money(sign + spelled[1..]) == spelled
  }

  expect money("{sign}.5") == "$0.50" and money("{sign}1,500") == "$1,500.00"
  for amount in ["", ".", ".505", "1.500", "-.50", ",.50", ". 50", "2 5", "-5", "$ $5"] {
    expect money("{sign}{amount}") is none
  }
}

test "st, nd, rd or th may follow any day, in any order of a date, but no month or year" {
  ending = each("st", "nd", "rd", "th", "TH")
  for day in 1..=31 {
    for form in ["August #, 2027", "# Aug 2027", "8/#/2027", "2027-08-#"] {
      expect date(form.replace("#", "{day}{ending}")) == "August {day}, 2027"
    }
  }

  for form in [
    "8#/1/2027", "8/1/2027#", "Aug # 2027", "Aug 1## 2027", "Aug 1 # 2027", "32# Aug 2027",
  ] {
    expect date(form.replace("#", ending)) is none
  }
}
