test "a clause is filled from the answers" {
  job = clause("Job", "[legal_name] is paid [pay],\nfrom [start_date].")
  var answers = Answers()
  answers.set(:legal_name, "Maya [role] Okafor")
  answers.set(:role, "driver")
  expect job.blanks() == [:legal_name, :start_date]
  expect job.fill(answers).body == "Maya [role] Okafor is paid $25.00 an hour, from ________."
}

test "a clause with a condition waits until that's met" {
  van = clause("Van", "A van is provided.", only_if: :drives)
  var answers = Answers()
  expect not van.is_included(answers)
  answers.set(:role, "driver")
  expect van.is_included(answers)
  answers.set(:role, "packer")
  expect not van.is_included(answers)
}

test "a clause depends on its blanks, its figures' sources and its condition" {
  mixed = clause("Mixed", "[phone] [first_payday]", only_if: :works_at_home)
  expect Fact.all.filter(fact => mixed.depends_on(fact)) == [:workplace, :start_date, :phone]
}
