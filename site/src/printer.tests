pub data FakePrinter {}

pub FakePrinter is Printer {
  fn print(self) {}
}
