// Searching the agent's list.
import test_tabs { BrowserTab, css }
import server/scenarios { StoredRow, TestClient, checkpoint, stored_rows, wait }
import ../share/entries { Home, Street }
import ./helpers/homes { home_in, oak }
import ./helpers/households { correct, elm_and_dock, submitted_alone, submitted_with_owner }
import ./helpers/steps { invitee, seen_by, terms_for }
import ./main { play }
import ./opening
import ./reviewing

with scenarios, test_tabs

// Each row's property, followed by the homes that it lists.
fn shown(tab: BrowserTab) -> List<Text> { tab.texts(css(".row-link, .found-homes li")) }

fn found_by(tab: BrowserTab, search: Str) -> List<Text> {
  tab.type("Search", search)
  shown(tab)
}

const elm_by_oak: List<Text> = ["4 Elm St", "Ann: 1 Oak"]
const dock_by_oak: List<Text> = ["9 Dock Rd", "Cy: 7 Oak Hill"]

test "a street finds its application, whose row lists the home and still opens" {
  play(() => {
    (elm, dock_id) = elm_and_dock()
    tab = elm.rita.open_tab("/")
    expect found_by(tab, "1 oak") == elm_by_oak
    for (property, id) in [("4 Elm St", copy elm.id), ("9 Dock Rd", dock_id)] {
      expect found_by(tab, "oak") == dock_by_oak + elm_by_oak
      tab.click(property)
      expect tab.address() == "/review/{id}"
      tab.back()
    }
  })
}

test "a landlord's name, phone or email finds the application" {
  play(() => {
    tab = elm_and_dock().0.rita.open_tab("/")
    for search in ["nunez", "0100 555"] { expect found_by(tab, search) == elm_by_oak }
    expect found_by(tab, "LEE@example.com") == dock_by_oak + elm_by_oak
  })
}

test "a caller's number or a pasted address finds the home" {
  play(() => {
    household = submitted_with_owner()
    correct(household, oak(), Home { ..oak(), street: "1300 Oak Lane" })
    tab = household.rita.open_tab("/")
    for search in ["555-0100", "5550100", "(555) 0100", "1,300", "1300 Oak Lane, Salem"] {
      expect found_by(tab, search) == ["4 Elm St", "Ann: 1300 Oak Lane"]
    }

    for search in ["555-0101", "1300555", "Oak Lane, Bend", "???"] {
      expect found_by(tab, search).is_empty()
    }
  })
}

test "every word has to be in one home or its adult's name" {
  play(() => {
    tab = elm_and_dock().0.rita.open_tab("/")
    for search in ["bo oak", "oak bend", "leases", "oak elm", "oak review"] {
      expect found_by(tab, "ann oak") == elm_by_oak
      expect found_by(tab, search).is_empty()
    }
  })
}

test "an application is listed once, with its homes only if nothing else found it" {
  play(() => {
    tab = elm_and_dock().0.rita.open_tab("/")
    expect found_by(tab, "salem") == ["4 Elm St", "Ann: 1 Oak", "Bo: 3 Fir Way"]
    for search in ["ann elm", "ann", "ann bo"] { expect found_by(tab, search) == ["4 Elm St"] }

    // "w" is in "3 Fir Way", but is in the status "To review" too. The year is in Since.
    for search in ["", " ", "w", "2027"] {
      expect found_by(tab, search) == ["9 Dock Rd", "4 Elm St"]
    }

    // Both letters are in "9 Dock Rd" itself, while 4 Elm St has them only in "Oak" and ".com".
    expect found_by(tab, "k c") == ["9 Dock Rd", "4 Elm St", "Ann: 1 Oak"]
  })
}

fn submit_mill_street(rita: TestClient) {
  _ = submitted_alone(rita, "6 Mill St", "Di", [
    home_in("Reno", "1 Bay", "2019-01", "2019-12"),
    home_in("Reno", "2 Bay", "2020-01", "2020-12"),
    home_in("Reno", "3 Bay", "2021-01", "2021-12"),
    home_in("Reno", "4 Bay", "2022-01", "2022-12"),
    home_in("Reno", "5 Bay", "2023-01"),
  ])
}

test "a row lists three homes and counts the rest, and is readable on a phone" {
  set_time_limit(2m)
  play(() => {
    rita = elm_and_dock().0.rita
    submit_mill_street(rita)
    tab = rita.open_tab("/")
    expect found_by(tab, "reno")
      == ["6 Mill St", "Di: 5 Bay", "Di: 4 Bay", "Di: 3 Bay", "and 2 more"]

    longest = Street.of("x".repeat(200)) else panic("that's short enough")
    _ = submitted_alone(rita, "7 Mill St", "Ed", [home_in("Reno", longest, "2023-01")])
    wait(3s)
    for width in [320, 390] {
      tab.resize(width, 800)
      lines = tab.bounding_boxes(css(".found-homes li"))
      expect lines.size == 5 and not tab.overflows_horizontally(css(".data-table"))
      for i, line in lines {
        expect line.width > 100.0 and line.x + line.width <= F64(width)
        expect i == 0 or line.y >= lines[i - 1].y + lines[i - 1].height - 0.5
      }
    }
  })
}

test "a slow answer doesn't hold up what the rows say, or show No results too soon" {
  set_time_limit(2m)
  play(() => {
    tab = elm_and_dock().0.rita.open_tab("/")
    tab.set_network(:lost_request(100), only: "/_calls/")
    expect found_by(tab, "elm") == ["4 Elm St"]
    expect found_by(tab, "1 oak").is_empty() and not tab.is_visible(css(".table-message"))
    tab.set_network(:ok)
    wait(20s)
    expect shown(tab) == elm_by_oak
    expect found_by(tab, "1 pine").is_empty() and tab.is_visible(css(".table-message"))
  })
}

test "without the server, the rows are still searched, and she's told that the homes weren't" {
  play(() => {
    tab = elm_and_dock().0.rita.open_tab("/")
    warning = "Homes couldn't be searched, so some applications may be missing."
    expect found_by(tab, "oak") == dock_by_oak + elm_by_oak and not tab.is_visible(warning)
    tab.set_network(:offline)
    tab.type("Search", "elm")
    wait(1m)
    expect shown(tab) == ["4 Elm St"] and tab.is_visible(warning)
    tab.type("Search", "salem")
    tab.set_network(:ok)
    wait(1m)
    expect shown(tab) == ["4 Elm St", "Ann: 1 Oak", "Bo: 3 Fir Way"]
    expect not tab.is_visible(warning)
  })
}

test "a closed application is found, and the Status filter works on what's found" {
  play(() => {
    (elm, dock_id) = elm_and_dock()
    elm.rita.send(Server.reviewing.accept(seen_by(elm.rita, dock_id)))
    tab = elm.rita.open_tab("/")
    expect found_by(tab, "oak") == dock_by_oak + elm_by_oak
    tab.click("Filter by Status")
    tab.click(css("label", text: "Accepted 1"))
    tab.press("escape")
    expect shown(tab) == dock_by_oak
    expect tab.texts(css(".stats dd")) == ["1", "0", "0", "1"]
    expect found_by(tab, "salem").is_empty() and found_by(tab, "eugene") == dock_by_oak
    expect tab.texts(css(".stats dd")) == ["1", "0", "0", "1"]
    tab.click("Reset")
    expect shown(tab) == ["9 Dock Rd", "4 Elm St"]
  })
}

test "once a correction has gone through, only the new wording finds the home" {
  play(() => {
    elm = elm_and_dock().0
    tab = elm.rita.open_tab("/")
    expect found_by(tab, "1 oak") == elm_by_oak
    correct(elm, oak(), Home { ..oak(), street: "1 Yew" })
    wait(3s)
    expect shown(tab).is_empty()
    expect found_by(tab, "1 yew") == ["4 Elm St", "Ann: 1 Yew"]
    expect found_by(tab, "1 oak").is_empty()
  })
}

test "rows that are found in either way are sorted and paged together" {
  play(() => {
    rita = elm_and_dock().0.rita
    for property in List.filled_by(9, i => "5{i} Oak Ct") + ["6 Pine Ct"] {
      _ = rita.send(Server.opening.open(terms_for(property), [invitee("Di")]))
    }

    tab = rita.open_tab("/")
    tab.type("Rows per page", "10")
    tab.type("Search", "oak")
    tab.click("Household")
    expect shown(tab)[..4] == elm_by_oak + dock_by_oak and tab.is_visible("1–10 of 11")
    tab.click("Household")
    expect shown(tab)[9..] == dock_by_oak
    tab.click("Next page")
    expect shown(tab) == elm_by_oak
    expect found_by(tab, "eugene") == dock_by_oak
  })
}

test "homes are searched even if the household's column is hidden" {
  play(() => {
    tab = elm_and_dock().0.rita.open_tab("/")
    tab.click("Columns")
    tab.click(css("label", text: "Household"))
    tab.press("escape")
    expect found_by(tab, "1 oak") == ["4 Elm St"]
  })
}

// Any open page keeps its session alive, so sessions are left out.
fn saved_rows() -> List<StoredRow> {
  stored_rows().filter(row => not row.table.starts_with("kit_member_sessions"))
}

test "searching changes nothing and mails nobody" {
  play(() => {
    tab = elm_and_dock().0.rita.open_tab("/")
    wait(1m)
    (since, saved) = (checkpoint(), saved_rows())
    expect found_by(tab, "lee@example.com") == dock_by_oak + elm_by_oak
    wait(1m)
    expect saved_rows() == saved and since.outgoing_calls("MAIL").is_empty()
  })
}
