{
  "answers": {"entries": [
    ["legal_name", " Zoë  O'Neil"],
    ["role", "account_manager"],
    ["workplace", "hybrid"],
    ["start_date", "2/16/2027"],
    ["manager", "Priya Raman"],
    ["address", "9 Elm St,  Salem, OR 97301"],
    ["phone", "503.555.0198"],
    ["email", "Zoe@Example.org"],
    ["birth_date", "1990-07-04"],
    ["tax_number", "000987654"],
    ["filing_status", "joint"],
    ["dependents", "02"],
    ["extra_withholding", "1250.5"],
    ["pay_method", "deposit"],
    ["bank", "Smith & Sons Bank"],
    ["account_type", "savings"],
    ["routing_number", "1234 5678 0"],
    ["account_number", "0012-3456"],
    ["contact_name", "Sam O'Neil"],
    ["contact_relationship", "partner"],
    ["contact_phone", "+44 20 7946 0958"],
    ["prior_work", "a tasting app"],
    ["shoe_size", "11 wide"],
    ["license_number", "B7654321"],
    ["license_state", "Washington"],
    ["license_expiry", "8 sep 2031"],
    ["workspace", "kitchen table"]
  ]},
  "signatures": [
    ["offer", {"name": "Zoë O'Neil", "signed_at": "2027-01-08T09:00:00.000Z", "wording": {"title": "Offer Acceptance", "sections": [
      {"heading": "The job", "body": "I, Zoë O'Neil, of 9 Elm St, Salem, OR 97301, accept the position of Wholesale Account Manager at Larkspur Coffee Roasters, starting on February 16, 2027."},
      {"heading": "Where", "body": "I will work at the roastery and from home, and report to Priya Raman."},
      {"heading": "Pay", "body": "I will be paid $76,000 a year, before tax, on the 5th and the 20th of each month."},
      {"heading": "First review", "body": "My manager and I will talk over how things are going by May 17, 2027, which is 90 days after I start."},
      {"heading": "Leaving", "body": "Larkspur or I may end my employment at any time. We will each try to give two weeks' notice."}
    ]}}],
    ["emergency", {"name": "Zoë O'Neil", "signed_at": "2027-01-08T09:01:00.000Z", "wording": {"title": "Emergency Contact Form", "sections": [
      {"heading": "About me", "body": "I am Zoë O'Neil, born on July 4, 1990. I live at 9 Elm St, Salem, OR 97301, and can be reached at (503) 555-0198 or zoe@example.org."},
      {"heading": "Who to call", "body": "If I am hurt or taken ill at work, please call Sam O'Neil, my partner, at +442079460958."},
      {"heading": "Consent", "body": "Larkspur may tell that person where I am, and may give these details to emergency services. I will keep them up to date."}
    ]}}],
    ["tax", {"name": "Zoë O'Neil", "signed_at": "2027-01-08T09:02:00.000Z", "wording": {"title": "Tax Withholding", "sections": [
      {"heading": "Taxpayer", "body": "I am Zoë O'Neil, of 9 Elm St, Salem, OR 97301. I was born on July 4, 1990, and my Social Security number is 000-98-7654."},
      {"heading": "Status", "body": "My filing status is married, filing jointly. The number of dependents that I claim is 2."},
      {"heading": "Extra", "body": "Beyond what the law requires, withhold $1,250.50 from each paycheck."},
      {"heading": "Declaration", "body": "These statements are true and complete, to the best of my knowledge. They hold until I sign a new certificate."}
    ]}}],
    ["payroll", {"name": "Zoë O'Neil", "signed_at": "2027-01-08T09:03:00.000Z", "wording": {"title": "Pay Authorization", "sections": [
      {"heading": "Method", "body": "I, Zoë O'Neil, ask Larkspur Coffee Roasters to pay my wages by direct deposit."},
      {"heading": "Account", "body": "Pay them into my savings account at Smith & Sons Bank, with routing number 123456780 and account number 00123456. Larkspur may reverse a deposit that it made by mistake."},
      {"heading": "First payday", "body": "My first payday is March 5, 2027. Send each pay statement to zoe@example.org."},
      {"heading": "Changes", "body": "This holds until I replace it, at least five working days before a payday."}
    ]}}],
    ["secrets", {"name": "Zoë O'Neil", "signed_at": "2027-01-08T09:04:00.000Z", "wording": {"title": "Confidentiality Agreement", "sections": [
      {"heading": "Trust", "body": "As Larkspur's Wholesale Account Manager, I, Zoë O'Neil, will see things that aren't public, such as roast profiles, prices and customers' details."},
      {"heading": "My promise", "body": "From February 16, 2027, I will use them only for my job. I will share them with nobody outside the company, even after I leave."},
      {"heading": "Inventions", "body": "What I create for my job belongs to Larkspur. This earlier work of mine is excluded: a tasting app."},
      {"heading": "My rights", "body": "Nothing here stops me from discussing my pay or working conditions, or from reporting wrongdoing."}
    ]}}],
    ["safety", {"name": "Zoë O'Neil", "signed_at": "2027-01-08T09:05:00.000Z", "wording": {"title": "Roastery Safety Rules", "sections": [
      {"heading": "Induction", "body": "I, Zoë O'Neil, will work at the roastery and from home. Before I use any machine, Priya Raman will show me the exits, the gas shutoff and the first aid station."},
      {"heading": "On the floor", "body": "I will wear hearing protection near the grinders, and the safety shoes that Larkspur provides in US size 11 wide. I will never leave a hot roaster alone, or lift a full sack by myself."},
      {"heading": "If I'm hurt", "body": "I will report any injury or near miss on the same day. The shift lead may call Sam O'Neil at +442079460958."}
    ]}}],
    ["vehicle", {"name": "Zoë O'Neil", "signed_at": "2027-01-08T09:06:00.000Z", "wording": {"title": "Vehicle Use Agreement", "sections": [
      {"heading": "Driver", "body": "I, Zoë O'Neil, born on July 4, 1990, will drive a company van in my work as Wholesale Account Manager."},
      {"heading": "License", "body": "I hold driver's license B7654321, issued by Washington and valid until September 8, 2031. Larkspur may check my driving record once a year."},
      {"heading": "On the road", "body": "Dispatch can reach me at (503) 555-0198, and I will pull over before I answer. I will tell Priya Raman about any accident or ticket within a day."}
    ]}}],
    ["remote", {"name": "Zoë O'Neil", "signed_at": "2027-01-08T09:07:00.000Z", "wording": {"title": "Remote Work Agreement", "sections": [
      {"heading": "Arrangement", "body": "I, Zoë O'Neil, will work at the roastery and from home, beginning on February 16, 2027."},
      {"heading": "Workspace", "body": "My home workspace is the kitchen table at 9 Elm St, Salem, OR 97301. I will keep it safe, and private enough for company calls."},
      {"heading": "Equipment", "body": "Larkspur will lend me a laptop, a monitor and a headset, which I will return when I leave."},
      {"heading": "In touch", "body": "On working days, Priya Raman can reach me at (503) 555-0198 from 10 a.m. to 3 p.m."}
    ]}}]
  ]
}
