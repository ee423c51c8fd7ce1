// A page test can't see calls of Window, so printing goes through a port that it can replace.
pub port Printer {
  print()
}

pub data BrowserPrinter {}

pub BrowserPrinter is Printer {
  fn print(self) {
    claim Window.print called

    Window.print()
  }
}
