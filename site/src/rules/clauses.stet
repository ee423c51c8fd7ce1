// A clause is a paragraph with blanks in it, which the answers fill.
import json { Json }
import ./answers { Answers, Condition, empty_blank }
import ./facts { Fact }
import ./figures { Figure }

pub type Piece = words(Text) | blank(Fact) | figure(Figure)

pub data Clause { key heading: Text, pieces: List<Piece>, only_if: Condition? }

// A clause with its blanks filled.
pub data Section { key heading: Text, body: Text }
pub Section is Json

// In `text`, the name of a fact or a figure goes in square brackets. Clauses are constants, so a
// misspelled name stops the build.
pub fn clause(heading: Str, text: Str, only_if: Condition? = none) -> Clause {
  var pieces = List<Piece>()
  line = text.replace("\n", " ")
  for part in line.split(']') {
    (words, name) = part.cut('[')
    if not words.is_empty() { pieces.push(:words(words)) }
    if name is some(found) { pieces.push(piece_named(found)) }
  }

  Clause { heading, pieces, only_if }
}

fn piece_named(name: Str) -> Piece {
  if Fact.from_name(name) is some(fact) { return :blank(fact) }
  :figure(
    Figure.from_name(name) else panic("a clause names something that isn't a fact or a figure")
  )
}

pub fn Piece.reading(self, answers: Answers) -> Text {
  // A shared fact reads the same wherever it stands.
  claim if self is :blank(fact) { result == answers.reading(fact) }
  claim if self is :words(text) { result == text }
  claim if self is :figure(figure) { result == figure.reading(answers.typed(figure.source)) }

  match self {
    :words(text) => text
    :blank(fact) => answers.reading(fact)
    :figure(figure) => figure.reading(answers.typed(figure.source))
  }
}

pub fn Piece.depends_on(self, fact: Fact) -> Bool {
  match self {
    :words(_) => false
    :blank(asked) => asked == fact
    :figure(figure) => figure.source == fact
  }
}

pub spec fn Piece.is_filled_in(self, answers: Answers) -> Bool {
  opaque
  match self {
    :words(_) => true
    :blank(fact) => answers.has(fact)
    :figure(_) => @reading(answers) != empty_blank
  }
}

// Returns the fact that's keeping this piece from being filled in.
pub fn Piece.gap(self, answers: Answers) -> Fact? {
  claim (result is none) == @is_filled_in(answers)
  claim if result is some(fact) { @depends_on(fact) }

  match self {
    :blank(fact) if not answers.has(fact) => fact
    :figure(figure) if not figure.is_known(answers) => figure.source
    else => none
  }
}

pub fn Clause.is_included(self, answers: Answers) -> Bool {
  condition = @only_if else return true
  answers.meets(condition) == true
}

// Returns what ends a sentence after an answer, which may have a full stop of its own.
pub fn full_stop_after(reading: Str) -> Str {
  if reading.ends_with(".") { "" } else { "." }
}

// Returns the pieces as they're written beside these answers. Draw these, and not `pieces`.
pub fn Clause.punctuated(self, answers: Answers) -> List<Piece> {
  // All that's ever left out is a full stop of the clause's own, just when it would follow another.
  claim result.size == @pieces.size
  claim every at in 0..@pieces.size {
    follows_stop = at > 0 and @pieces[at - 1].reading(answers).ends_with(".")
    if follows_stop and @pieces[at] is :words(text) and text.strip_prefix(".") is some(rest) {
      result[at] == :words(rest)
    } else {
      result[at] == @pieces[at]
    }
  }

  List.filled_by(@pieces.size, at => {
    if at > 0 and @pieces[at] is :words(text) and text.strip_prefix(".") is some(rest) {
      return :words("{full_stop_after(@pieces[at - 1].reading(answers))}{rest}")
    }

    @pieces[at]
  })
}

// Whether this is the clause, letter for letter, with the shared reading in each of its blanks.
pub spec fn Section.says(self, clause: Clause, answers: Answers) -> Bool {
  opaque
  @heading == clause.heading
    and @body == clause.punctuated(answers).map(piece => piece.reading(answers)).join("")
}

pub fn Clause.fill(self, answers: Answers) -> Section {
  claim result.says(self, answers)

  // Whatever is typed gets saved, so a panic here would come back at every visit.
  claim never panics

  // The text has the shared reading of each fact that it has a blank for.
  claim every piece in @pieces {
    if piece is :blank(fact) { result.body.contains(answers.reading(fact)) }
  }

  Section {
    heading: @heading,
    body: @punctuated(answers).map(piece => piece.reading(answers)).join(""),
  }
}

pub fn Clause.blanks(self) -> List<Fact> {
  claim every fact: Fact { result.has(fact) == @pieces.has(:blank(fact)) }
  claim every fact in result {
    any piece in @pieces { piece.depends_on(fact) }
  }

  @pieces.filter_map(piece => if piece is :blank(fact) { some(fact) } else { none })
}

pub fn Clause.depends_on(self, fact: Fact) -> Bool {
  @only_if?.fact == fact or @pieces.any(piece => piece.depends_on(fact))
}

pub proof fn ignores_other_facts(clause: Clause, fact: Fact, one: Answers, other: Answers) {
  require one.agrees_except(other, fact) and not clause.depends_on(fact)
  claim clause.is_included(one) == clause.is_included(other)
  claim clause.fill(one) == clause.fill(other)

  map_same(clause.pieces, piece => piece.reading(one), piece => piece.reading(other))
}
