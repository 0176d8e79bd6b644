import ../../share/entries { Entry, Street }
import ../../share/samples { home_at }

fn returned_as(street: Street, reply: Text? = none) -> Revision {
  (before, after) = (home_at("1 Oak", "2023-03"), home_at(street, "2023-03"))
  Revision {
    id: 1,
    before: Entry { id: 1, content: :home(before) },
    after: Entry { id: 1, content: :home(after) },
    note: "Which floor?",
    reply,
  }
}

expect outcome(returned_as(each("1 Oak", "1 Oak "), reply: "The first.")) == "Replied"
expect outcome(returned_as("1 OAK", reply: "The first.")) == "Changed"

// Old data: only an earlier release let an adult finish with this.
expect outcome(returned_as("1 Oak ")) == "Changed"
