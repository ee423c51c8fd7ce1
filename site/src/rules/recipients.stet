// Who gets which documents. The manager is whoever that is, so no answer names a recipient.
import json { Json }
import ./answers { Answers }
import ./documents { Document }

pub table Recipient | title: Str {
  payroll           | "Payroll"
  hr                | "HR"
  manager           | "Manager"
}

pub Recipient is Json

table is_meant_for(recipient: Recipient, document: Document) -> Bool {
  :payroll | :offer or :tax or :payroll => true
  :hr      | :offer or :emergency or :secrets or :vehicle => true
  :manager | :safety or :remote         => true
  _        | _                          => false
}

// Whether the document is one of the recipient's, and applies.
pub fn Recipient.needs(self, document: Document, answers: Answers) -> Bool {
  claim if result { document.applies(answers) }

  // The forms with her Social Security and bank numbers go to nobody but Payroll.
  claim if document is :tax | :payroll { result == (self == :payroll) }

  is_meant_for(self, document) and document.applies(answers)
}

pub fn Recipient.documents(self, answers: Answers) -> List<Document> {
  claim every document: Document { result.has(document) == @needs(document, answers) }

  Document.all.filter(document => @needs(document, answers))
}

pub proof fn every_document_has_a_recipient(document: Document, answers: Answers) {
  require document.applies(answers)
  claim any recipient: Recipient { recipient.needs(document, answers) }
}
