// The employer, which is made up, and the choices that it offers.

pub const name = "Larkspur Coffee Roasters"

pub table Role    | title: Str                  | pay: Str         | drives: Bool | sees_secrets: Bool {
  packer          | "Packing Associate"         | "$22.00 an hour" | false        | false
  roaster         | "Coffee Roaster"            | "$28.50 an hour" | false        | true
  driver          | "Delivery Driver"           | "$25.00 an hour" | true         | false
  support         | "Customer Care Specialist"  | "$24.00 an hour" | false        | false
  developer       | "Web Developer"             | "$98,000 a year" | false        | true
  account_manager | "Wholesale Account Manager" | "$76,000 a year" | true         | true
}

pub table Workplace | phrase: Str                     | is_on_site: Bool | is_at_home: Bool {
  roastery          | "at the roastery"               | true             | false
  office            | "at the downtown office"        | false            | false
  home              | "from home"                     | false            | true
  hybrid            | "at the roastery and from home" | true             | true
}

pub table PayMethod | phrase: Str {
  deposit           | "direct deposit"
  paper_check       | "paper check"
}
