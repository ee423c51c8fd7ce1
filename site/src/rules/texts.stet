// What the eight documents say. Editing a text withdraws the signatures that were given for it,
// so texts.tests holds each one to its letters.
import ./clauses { Clause, clause }
import ./company

pub const offer: List<Clause> = [
  clause(
    "The job",
    """
      I, [legal_name], of [address], accept the position of [role] at {company.name}, starting on
      [start_date].
      """,
  ),
  clause("Where", "I will work [workplace], and report to [manager]."),
  clause("Pay", "I will be paid [pay], before tax, on the 5th and the 20th of each month."),
  clause(
    "First review",
    """
      My manager and I will talk over how things are going by [review_date], which is 90 days after
      I start.
      """,
  ),
  clause(
    "Leaving",
    """
      Larkspur or I may end my employment at any time. We will each try to give two weeks' notice.
      """,
  ),
]

pub const emergency: List<Clause> = [
  clause(
    "About me",
    """
      I am [legal_name], born on [birth_date]. I live at [address], and can be reached at [phone] or
      [email].
      """,
  ),
  clause(
    "Who to call",
    """
      If I am hurt or taken ill at work, please call [contact_name], my [contact_relationship], at
      [contact_phone].
      """,
  ),
  clause(
    "Consent",
    """
      Larkspur may tell that person where I am, and may give these details to emergency services. I
      will keep them up to date.
      """,
  ),
]

pub const tax: List<Clause> = [
  clause(
    "Taxpayer",
    """
      I am [legal_name], of [address]. I was born on [birth_date], and my Social Security number is
      [tax_number].
      """,
  ),
  clause(
    "Status",
    """
      My filing status is [filing_status]. The number of dependents that I claim is [dependents].
      """,
  ),
  clause("Extra", "Beyond what the law requires, withhold [extra_withholding] from each paycheck."),
  clause(
    "Declaration",
    """
      These statements are true and complete, to the best of my knowledge. They hold until I sign a
      new certificate.
      """,
  ),
]

pub const payroll: List<Clause> = [
  clause("Method", "I, [legal_name], ask {company.name} to pay my wages by [pay_method]."),
  clause(
    "Account",
    """
      Pay them into my [account_type] account at [bank], with routing number [routing_number] and
      account number [account_number]. Larkspur may reverse a deposit that it made by mistake.
      """,
    only_if: :is_paid_by_deposit,
  ),
  clause("Mailing", "Mail each check to me at [address].", only_if: :is_paid_by_check),
  clause("First payday", "My first payday is [first_payday]. Send each pay statement to [email]."),
  clause("Changes", "This holds until I replace it, at least five working days before a payday."),
]

pub const secrets: List<Clause> = [
  clause(
    "Trust",
    """
      As Larkspur's [role], I, [legal_name], will see things that aren't public, such as roast
      profiles, prices and customers' details.
      """,
  ),
  clause(
    "My promise",
    """
      From [start_date], I will use them only for my job. I will share them with nobody outside the
      company, even after I leave.
      """,
  ),
  clause(
    "Inventions",
    """
      What I create for my job belongs to Larkspur. This earlier work of mine is excluded:
      [prior_work].
      """,
  ),
  clause(
    "My rights",
    """
      Nothing here stops me from discussing my pay or working conditions, or from reporting
      wrongdoing.
      """,
  ),
]

pub const safety: List<Clause> = [
  clause(
    "Induction",
    """
      I, [legal_name], will work [workplace]. Before I use any machine, [manager] will show me the
      exits, the gas shutoff and the first aid station.
      """,
  ),
  clause(
    "On the floor",
    """
      I will wear hearing protection near the grinders, and the safety shoes that Larkspur provides
      in US size [shoe_size]. I will never leave a hot roaster alone, or lift a full sack by myself.
      """,
  ),
  clause(
    "If I'm hurt",
    """
      I will report any injury or near miss on the same day. The shift lead may call [contact_name]
      at [contact_phone].
      """,
  ),
]

pub const vehicle: List<Clause> = [
  clause(
    "Driver",
    """
      I, [legal_name], born on [birth_date], will drive a company van in my work as [role].
      """,
  ),
  clause(
    "License",
    """
      I hold driver's license [license_number], issued by [license_state] and valid until
      [license_expiry]. Larkspur may check my driving record once a year.
      """,
  ),
  clause(
    "On the road",
    """
      Dispatch can reach me at [phone], and I will pull over before I answer. I will tell [manager]
      about any accident or ticket within a day.
      """,
  ),
]

pub const remote: List<Clause> = [
  clause("Arrangement", "I, [legal_name], will work [workplace], beginning on [start_date]."),
  clause(
    "Workspace",
    """
      My home workspace is the [workspace] at [address]. I will keep it safe, and private enough for
      company calls.
      """,
  ),
  clause(
    "Equipment",
    """
      Larkspur will lend me a laptop, a monitor and a headset, which I will return when I leave.
      """,
  ),
  clause("In touch", "On working days, [manager] can reach me at [phone] from 10 a.m. to 3 p.m."),
]
