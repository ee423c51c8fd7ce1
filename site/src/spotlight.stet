// The fact whose blank she was last in, which the page points out in the other documents.
import ./rules/facts { Fact }

pub var fact = Fact.legal_name

pub fn move_to(chosen: Fact) { @fact = chosen }
