import ./sample

test "each recipient has its own documents, where they apply" {
  var answers = sample.all_answers()
  expect Recipient.payroll.documents(answers) == [:offer, :tax, :payroll]
  expect Recipient.hr.documents(answers) == [:offer, :emergency, :secrets, :vehicle]
  expect Recipient.manager.documents(answers) == [:safety, :remote]

  answers.set(:role, "packer")
  answers.set(:workplace, "office")
  expect Recipient.hr.documents(answers) == [:offer, :emergency]
  expect Recipient.manager.documents(answers) == []
}
