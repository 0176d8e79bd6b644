// The homes that Ann and Bo enter.
import email { Email }
import ../../share/entries { City, Home, Street }
import ../../share/samples { entered_as, home_at }

pub fn home_in(city: City, street: Street, first: Str, last: Str? = none) -> Home {
  Home { ..home_at(street, first, last), city }
}

pub fn let_by(address: Str, home: Home, may_contact: Bool = true) -> Home {
  landlord_email = Email.read(address) else panic("not an address")
  Home { ..home, landlord_email, may_contact }
}

// Ann's first home. It overlaps her second in May and June 2026.
pub fn oak() -> Home {
  home = home_in("Salem", "1 Oak", "2023-03", "2026-06")
  let_by("lee@example.com", Home { ..home, landlord: "Lee Núñez, 555 0100" })
}

pub fn oak_until(month: Str) -> Home { Home { ..oak(), moved_out: entered_as(month) } }

pub fn ash() -> Home {
  let_by("max@example.com", home_in("Bend", "2 Ash", "2026-05"))
}

// Bo's home.
pub fn fir() -> Home {
  let_by("pat@example.com", home_at("3 Fir", "2020-01"), may_contact: false)
}
