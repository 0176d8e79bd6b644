// How the timelines are laid out. These run in Chromium.
import test_tabs { BrowserTab, css }
import server/scenarios
import ../share/entries { Home }
import ../share/samples { home_at }
import ./application { Terms }
import ./helpers/accounts { invited }
import ./helpers/homes { ash }
import ./helpers/households { change, go_back_to_january, renters, submit }
import ./helpers/steps { open_for }
import ./main { play }
import ./my_part

with scenarios, test_tabs

test "a timeline shows its last year's label, inside itself and clear of the others" {
  set_time_limit(2m)
  play(() => {
    go_back_to_january()  // Its last year has only January.
    (rita, years) = (invited("rita", :agent).0, each(2, 5, 10))
    (id, adults) = open_for(rita, ["Ann"], terms: Terms { property: "Flat 4", years })
    adults[0].send(Server.my_part.add_home(id, home_at("Elm St", "2020-01")))
    tab = adults[0].open_tab("/apply/{id}")
    for width in [320, 390, 700, 1280] {
      tab.resize(width, 800)
      expect tab.texts(css(".year span")).last() == "2027"
      (label, chart) = (tab.bounding_box(css(".year .last")), tab.bounding_box(css(".chart")))
      expect label.width > 20.0 and label.x + label.width <= chart.x + chart.width + 0.5
      expect tab.bounding_boxes(css(".year span")).count(it => it.overlaps(label)) == 1
    }
  })
}

// The names that lie whole within their block. Any other has to be wholly out of its sight.
fn names_in_sight(tab: BrowserTab) -> List<Text> {
  blocks = tab.bounding_boxes(css(".stretch:has(.streets)"))
  names = tab.texts(css(".streets"))
  var in_sight = List<Text>()
  for i, name in tab.bounding_boxes(css(".streets")) {
    if name.y >= blocks[i].y + blocks[i].height - 0.5 { continue }
    expect name.x >= blocks[i].x and name.x + name.width <= blocks[i].x + blocks[i].width
    in_sight.push(names[i])
  }

  in_sight
}

test "At a glance names the home in each block, where it fits" {
  set_time_limit(2m)
  play(() => {
    household = renters()
    change(household, ash(), Home { ..ash(), street: "2 Ash Tree Gardens" })
    submit(household)
    tab = household.rita.open_tab("/review/{household.id}")
    tab.resize(1280, 800)
    expect names_in_sight(tab) == ["1 Oak", "2 Ash Tree Gardens", "3 Fir"]
    tab.resize(390, 800)
    expect names_in_sight(tab) == ["1 Oak", "3 Fir"]
    expect tab.attribute(css("[aria-label='Household timeline'] .is-explained_overlap"), "data-tip")
      == "Overlap, explained: May 2026 – Jun 2026, at 1 Oak and 2 Ash Tree Gardens"
  })
}
