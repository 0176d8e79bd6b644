// The homes that Ann and Bo enter.
import email { Email }
import ../../share/entries { City, Home, Street }
import ../../share/samples { home_at }

pub fn home_in(city: City, street: Street, first: Str, last: Str? = none) -> Home {
  Home { ..home_at(street, first, last), city }
}

pub fn let_by(address: Str, home: Home, may_contact: Bool = true) -> Home {
  landlord_email = Email.read(address) else panic("not an address")
  Home { ..home, landlord_email, may_contact }
}

pub fn oak() -> Home {
  let_by("lee@example.com", home_at("1 Oak", "2023-03", "2026-06"))
}

pub fn lane() -> Home {
  Home { ..oak(), street: "1300 Oak Lane", city: "Salem", landlord: "Lee, 555 0100" }
}

pub fn oak_lane() -> Home {
  home = home_in("Salem", "1 Oak Lane", "2023-03", "2026-06")
  let_by("lee@example.com", Home { ..home, landlord: "Lee Núñez, 555 0100" })
}

pub fn ash() -> Home { let_by("max@example.com", home_at("2 Ash", "2026-05")) }

pub fn ash_in_bend() -> Home { Home { ..ash(), city: "Bend" } }

pub fn fir() -> Home {
  let_by("pat@example.com", home_at("3 Fir", "2020-01"), may_contact: false)
}
