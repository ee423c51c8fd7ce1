import ./answers { invisible_characters }
import ./pack { Pack, Refusal, filled_pack, sign_as }

test "an apostrophe at the start of a word signs, though smart punctuation curls it the other way" {
  var pack = filled_pack()
  pack.answer(:legal_name, "Jo van 't Hof")
  expect sign_as(edit pack, :tax, "Jo van ‘t Hof") succeeds
}

test "any kind of apostrophe stands for any other, but can't be left out" {
  kinds: List<Text> = ["'", "\u{2018}", "\u{2019}", "\u{2bb}", "\u{2bc}"]
  var pack = filled_pack()
  pack.answer(:legal_name, "Ka{each(kinds)}iulani Li")
  expect pack.is_legal_name("Ka{each(kinds)}iulani Li") and not pack.is_legal_name("Kaiulani Li")
}

test "her own name signs in Turkish capitals, and with another keyboard's apostrophe or hyphen" {
  (legal_name, typed) = each(
    ("IŞIK YILMAZ", "Işık Yılmaz"),
    ("Ayşe Yıldız", "AYŞE YILDIZ"),
    ("İpek Kaya", "ipek kaya"),
    ("Sean O'Brien", "Sean O´Brien"),
    ("Sean O'Brien", "Sean O＇Brien"),
    ("Mary\u{2011}Jane Li", "Mary-Jane Li"),
    ("Anna Weiß", "ANNA WEISS"),
  )
  var pack = filled_pack()
  pack.answer(:legal_name, legal_name)
  sign_as(edit pack, :offer, typed)

  // Each name is kept as she typed it.
  signature = pack.signatures.get(:offer) else panic("it's signed")
  expect signature.name == typed and signature.wording.sections[0].body.contains(legal_name)
}

test "it doesn't sign without its accents, its apostrophe or its hyphen" {
  (legal_name, typed) = each(
    ("IŞIK YILMAZ", "Isik Yilmaz"),
    ("José Li", "Jose Li"),
    ("Sean O'Brien", "Sean OBrien"),
    ("Mary-Jane Li", "Mary Jane Li"),
  )
  var pack = filled_pack()
  pack.answer(:legal_name, legal_name)
  expect sign_as(edit pack, :offer, typed) fails Refusal.wrong_name
}

// Within a name, each of these stands for the others in its group.
const stand_ins: List<Text> = ["iıIİ", "'‘’ʻʼ´`＇", "-\u{2010}\u{2011}\u{2013}"]

test "of all characters, just those in its group stand for an i, an apostrophe or a hyphen" {
  group = each(stand_ins)
  var pack = Pack()
  pack.answer(:legal_name, "Al{group[..1]}na")
  for code in 0..0x10000 {
    c = Char.of(code) else continue
    expect pack.is_legal_name("Al{c}na") == group.contains(unicode.nfc("{c}"))
  }

  for one in group.chars {
    pack.answer(:legal_name, "Al{one}na")
    for other in group.chars { expect pack.is_legal_name(unicode.nfd("Al{other}na")) }
  }
}

test "any letter signs for its capital, and no accent but the dot of an i can be left off" {
  var pack = Pack()
  for code in 0..0x2000 {
    letter = Char.of(code) else continue
    if not unicode.is_lower(letter) { continue }
    pack.answer(:legal_name, "Al{letter}")
    expect pack.is_legal_name(unicode.upper("Al{letter}"))
  }

  pack.answer(:legal_name, "Iża")
  expect not pack.is_legal_name("Iza")
  for letter in "aiıIİ".chars {
    for accent in "\u{300}\u{301}\u{302}\u{308}\u{328}".chars {
      pack.answer(:legal_name, "Al{letter}{accent}")
      expect not pack.is_legal_name("Al{letter}")
      expect pack.is_legal_name(unicode.nfc("Ali{accent}")) == (letter != 'a')
    }
  }
}

test "a name with a word added, dropped, moved or joined is someone else's" {
  var pack = filled_pack()
  name = each(
    "Maya Okafor Smith",
    "Dr Maya Okafor",
    "Maya A Okafor",
    "Maya Okafor Maya Okafor",
    "Okafor",
    "M Okafor",
    "Okafor Maya",
    "MayaOkafor",
    "Maya-Okafor",
    "Ma ya Okafor",
    "Ada Okafor",
  )
  expect sign_as(edit pack, :tax, name) fails Refusal.wrong_name
}

test "so is a name with any one character added, dropped or changed" {
  pack = filled_pack()
  name = "Maya Okafor"
  expect pack.is_legal_name(name)
  for at in 0..=name.size {
    for stray in ["x", "é", "1", ".", "'"] {
      expect not pack.is_legal_name("{name[..at]}{stray}{name[at..]}")
    }
  }

  for at in 0..name.size {
    for stray in ["", "x", "á"] {
      expect not pack.is_legal_name("{name[..at]}{stray}{name[at + 1..]}")
    }
  }
}

test "she can sign with her name just as the documents give it" (typed: Text) {
  var pack = filled_pack()
  pack.answer(:legal_name, "{typed}a {typed}")
  expect sign_as(edit pack, :tax, pack.answers.reading(:legal_name)) succeeds
}

test "she never has to type a character that she can't see in order to sign" {
  var pack = filled_pack()
  for c in invisible_characters() {
    pack.answer(:legal_name, "{c}Zoë{c} L{c}i 葛{c}城")
    expect pack.is_legal_name("Zoë Li 葛城") and not pack.is_legal_name("Zoë{c}Li 葛城")
  }
}
