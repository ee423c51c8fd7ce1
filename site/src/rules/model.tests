// A plain model of the pack, which knows nothing about wording and calls none of the rules. It
// lists by hand how some answers read and which facts each document mentions, and remembers what a
// document mentioned when it was signed.
import ./documents { Document }
import ./facts { Fact, Kind }
import ./pack { Status }
import ./recipients { Recipient }
import ./sample

pub data Reply { typed: Text, reads: Text, is_good: Bool, is_made_up: Bool = false }

fn good(typed: Str, reads: Str) -> Reply { Reply { typed, reads, is_good: true } }

// Two ways to type one answer, and then an answer that's only just different.
table samples(kind: Kind) -> (Str, Str, Str) {
  :words or :choice => ("Ana Li", " Ana  Li ", "Ana li")
  :code             => ("9 W", "9  W", "9 w")
  :date             => ("January 11, 2027", "1/11/2027", "January 15, 2027")
  :phone            => ("(503) 555-0142", "5035550142", "(504) 555-0142")
  :email            => ("ana@example.com", "Ana@Example.com", "ana@example.org")
  :tax_number       => ("000-12-3456", "000123456", "000-12-3457")
  :routing_number   => ("123456780", "1234-5678-0", "021000021")
  :account_number   => ("00482913", "0048 2913", "0482913")
  :count            => ("2", "02", "0")
  :money            => ("$25.00", "25", "$25.01")
}

// The first reply is a good one, and with it all eight documents apply.
pub fn replies(fact: Fact) -> List<Reply> {
  (spelled, respelled, other) = samples(fact.kind)
  typed: List<Reply> = [
    good(spelled, spelled),
    good(respelled, spelled),
    good(other, other),
    Reply { typed: "?", reads: "?", is_good: false },
    nothing(),
  ]

  match fact {
    :role => [
      good("account_manager", "Wholesale Account Manager"),
      good("driver", "Delivery Driver"),
      good("roaster", "Coffee Roaster"),
      good("packer", "Packing Associate"),
    ]
    :workplace => [
      good("hybrid", "at the roastery and from home"),
      good("home", "from home"),
      good("roastery", "at the roastery"),
      good("office", "at the downtown office"),
    ]
    :pay_method => [good("deposit", "direct deposit"), good("paper_check", "paper check")]
    :account_type => [good("checking", "checking"), good("savings", "savings")]
    :filing_status => [good("single", "single"), good("head", "head of household")]
    :dependents => typed + [good("99", "99"), Reply { typed: "100", reads: "100", is_good: false }]
    :extra_withholding => typed + [good("$ 25", "$25.00"), good(".50", "$0.50")]
    :birth_date => typed + [good("11th Jan 2027", "January 11, 2027")]
    :start_date => typed
      + ["January 16, 2027", "December 1, 9999", "December 31, 9999"].map(day => good(day, day))
    :manager | :address | :prior_work | :shoe_size => typed + [good("Ana Li.", "Ana Li.")]
    else => typed
  }
}

pub fn nothing() -> Reply { Reply { typed: "", reads: "________", is_good: false } }

table payday_after(start: Str) -> Str {
  "January 11, 2027" or "January 15, 2027" => "January 20, 2027"
  "January 16, 2027"                       => "February 5, 2027"
  "December 1, 9999"                       => "December 20, 9999"
  else                                     => "________"
}

// What each document in a packet mentioned.
type Copies = Map<Document, List<Text>>

pub data Model {
  given: Map<Fact, Reply> = Map(),
  signed_with: Map<Document, List<Text>> = Map(),
  taken_out: Map<Recipient, Copies> = Map(),
  held: Map<Recipient, Copies> = Map(),
}

pub fn Model.reply(self, fact: Fact) -> Reply { @given.get(fact) else nothing() }

// In the order that the document asks them. All but one begin with her name.
pub fn Model.questions(self, document: Document) -> List<Fact> {
  others: List<Fact> = match document {
    :offer => [:address, :role, :start_date, :workplace, :manager]
    :emergency => [
      :birth_date, :address, :phone, :email, :contact_name, :contact_relationship, :contact_phone,
    ]
    :tax => [:address, :birth_date, :tax_number, :filing_status, :dependents, :extra_withholding]
    :payroll => match @reply(:pay_method).typed {
      "deposit" => [
        :pay_method, :account_type, :bank, :routing_number, :account_number, :email, :start_date,
      ]
      "paper_check" => [:pay_method, :address, :email, :start_date]
      else => [:pay_method, :email, :start_date]
    }
    :secrets => return [:role, :legal_name, :start_date, :prior_work]
    :safety => [:workplace, :manager, :shoe_size, :contact_name, :contact_phone]
    :vehicle => [
      :birth_date, :role, :license_number, :license_state, :license_expiry, :phone, :manager,
    ]
    :remote => [:workplace, :start_date, :workspace, :address, :manager, :phone]
  }

  [Fact.legal_name] + others
}

// Pay Authorization gives the payday in place of the start date.
pub fn Model.mentions(self, document: Document) -> List<Text> {
  @questions(document).map(fact => {
    reads = @reply(fact).reads
    match (document, fact) {
      (:payroll, :start_date) => "{payday_after(reads)}"
      // These end a sentence, which has one full stop whether or not they bring their own.
      (:offer, :manager)
          | (:tax | :payroll | :remote, :address)
          | (_, :prior_work | :shoe_size) => {
        if reads.ends_with(".") { reads } else { "{reads}." }
      }
      else => reads
    }
  })
}

pub fn Model.gaps(self, document: Document) -> List<Fact> {
  @questions(document).filter(fact => match (document, fact) {
    (:offer, :start_date) if @reply(fact).reads.ends_with("9999") => true
    (:payroll, :start_date) => payday_after(@reply(fact).reads) == "________"
    else => not @reply(fact).is_good
  })
}

fn Model.needs(self, document: Document) -> Bool {
  match document {
    :secrets => @reply(:role).typed is not "driver" | "packer"
    :vehicle => @reply(:role).typed is not "roaster" | "packer"
    :safety => @reply(:workplace).typed is not "home" | "office"
    :remote => @reply(:workplace).typed is not "roastery" | "office"
    else => true
  }
}

pub fn Model.status(self, document: Document) -> Status {
  if not @needs(document) { return :not_needed }
  match @signed_with.get(document) {
    some(mentioned) => if mentioned == @mentions(document) { :signed } else { :withdrawn }
    none => if @gaps(document).is_empty() { :ready } else { :unfinished }
  }
}

pub fn Model.needed(self) -> List<Document> { Document.all.filter(document => @needs(document)) }

pub fn Model.unsigned(self) -> List<Document> {
  @needed().filter(document => @status(document) != :signed)
}

// Returns whether the document could be signed.
pub fn Model.sign(edit self, document: Document) -> Bool {
  if not @unsigned().has(document) or not @gaps(document).is_empty() { return false }
  @signed_with[document] = @mentions(document)
  true
}

fn Model.next_empty(self) -> Fact? {
  @needed().flat_map(document => @questions(document)).first_where(fact => @reply(fact).typed == "")
}

// It goes through her documents as she would, and so meets each choice before what that decides.
pub fn Model.make_up_the_rest(edit self) {
  while @next_empty() is some(fact) {
    typed = sample.answer(fact)
    reads = if fact.kind == :choice { replies(fact)[0].reads } else { "{typed}" }
    @given[fact] = Reply { typed, reads, is_good: true, is_made_up: true }
  }
}

pub fn Model.keep(edit self, fact: Fact) {
  @given[fact] = Reply { ..@reply(fact), is_made_up: false }
}

pub fn Model.made_up_in(self, document: Document) -> List<Fact> {
  @questions(document).filter(fact => @reply(fact).is_made_up)
}

pub fn Model.is_sample(self) -> Bool {
  @needed().any(document => not @made_up_in(document).is_empty())
}

pub fn Model.needed_by(self, recipient: Recipient) -> List<Document> {
  its_own: List<Document> = match recipient {
    :payroll => [:offer, :tax, :payroll]
    :hr => [:offer, :emergency, :secrets, :vehicle]
    :manager => [:safety, :remote]
  }

  its_own.filter(document => @needs(document))
}

fn Model.due_to(self, recipient: Recipient) -> Copies {
  Map.of(@needed_by(recipient), document => (document, @mentions(document)))
}

fn Model.held_by(self, recipient: Recipient) -> Copies { @held.get(recipient) else Map() }

pub fn Model.verdict(self, recipient: Recipient) -> Text {
  if not @held_by(recipient).is_empty() {
    return if @held_by(recipient) == @due_to(recipient) { "Up to date" } else { "Out of date" }
  }

  if @needed_by(recipient).is_empty() { "Nothing to hand in" } else { "Not handed in" }
}

pub fn Model.has_packet(self, recipient: Recipient) -> Bool {
  @reply(:legal_name).is_good
    and @verdict(recipient) != "Nothing to hand in"
    and @needed_by(recipient).all(document => @status(document) == :signed)
}

// It doesn't know when anything was signed, so its marks have no times.
pub fn Model.cover(self, recipient: Recipient) -> List<(Document, Text)> {
  (due, held) = (@due_to(recipient), @held_by(recipient))
  Document.all.filter(document => due.has(document) or held.has(document)).map(document => {
    if not held.has(document) { return (document, "New") }
    if not due.has(document) { return (document, "No longer applies") }
    is_same = due.get(document) == held.get(document)
    (document, if is_same { "Unchanged" } else { "Replaces the copy signed " })
  })
}

// The lines on a cover that has these documents behind it.
pub fn Model.details(self, behind: [Document]) -> List<Text> {
  labels: List<(Fact, Text)> = [
    (:start_date, "Start date"),
    (:workplace, "Workplace"),
    (:manager, "Manager"),
    (:address, "Home address"),
  ]

  var lines = List<Text>()
  for (fact, label) in labels {
    is_mentioned = behind.any(document => @questions(document).has(fact))
    if is_mentioned and @reply(fact).is_good { lines.push("{label}: {@reply(fact).reads}") }
  }

  lines
}

pub fn Model.is_sample_for(self, recipient: Recipient) -> Bool {
  @reply(:legal_name).is_made_up
    or @needed_by(recipient).any(document => not @made_up_in(document).is_empty())
}

pub fn Model.take_out(edit self, recipient: Recipient) {
  if @has_packet(recipient) { @taken_out[recipient] = @due_to(recipient) }
}

pub fn Model.hand_in(edit self, recipient: Recipient) {
  if @taken_out.swap_remove(recipient) is some(copies) { @held[recipient] = copies }
}
