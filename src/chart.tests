// How the timelines are laid out. These run in Chromium.
import test_tabs { BrowserTab, css }
import server/scenarios { move_clock }
import ../share/entries { home_at }
import ./application { Terms }
import ./main { play }
import ./my_part
import ./opening { open_for }
import ./people { invited }

with scenarios, test_tabs

test "a timeline shows its last year's label, inside itself and clear of the others" {
  set_time_limit(2m)
  play(() => {
    move_clock(24h * -52)  // Its last year has only January.
    (rita, years) = (invited("rita", :agent).0, each(2, 5, 10))
    (id, adults) = open_for(rita, ["Ann"], terms: Terms { property: "Flat 4", years })
    adults[0].send(Server.my_part.add_home(id, home_at("Elm St", "2020-01")))
    tab = adults[0].open_tab("/apply/{id}")
    for width in [320, 390, 700, 1280] {
      tab.resize(width, 800)
      expect tab.texts(css(".year span")).last() == "2027"
      (label, chart) = (tab.bounding_box(css(".year .last")), tab.bounding_box(css(".chart")))
      expect label.width > 20.0 and label.x + label.width <= chart.x + chart.width + 0.5
      expect tab.bounding_boxes(css(".year span")).count(it => it.overlaps(label)) == 1
    }
  })
}
