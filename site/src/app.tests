import test_tabs { css, open_tab }
import ./testing/steps { start_own_log }
import ./testing/tabs { open_small_log }

with test_tabs

const screens: List<Text> = ["/", "/rapids", "/rapids/maytag", "/guides", "/trips", "/setup"]

test "a first visit shows the example, and the chosen stretch is remembered" {
  tab = open_tab("/")
  expect tab.texts(css("h1")) == ["Tamarack Gorge"]
  tab.type("Stretch", "Lower Valley")
  tab.reload()
  expect tab.texts(css("h1")) == ["Lower Valley"]
}

test "the example in README.md runs as it's shown" {
  tab = open_tab("/")
  start_own_log(tab, trips_needed: "1")
  tab.type("Today's reading", "3.2")
  expect tab.texts(css(".summary"))
    == ["3.2 ft is unknown water. No trip is on record from 2.7 to 4.2 ft."]
  tab.click("Log a trip")
  tab.click("New guide")
  tab.type("Name", "Ida")
  tab.click("Save guide")
  tab.type("Role", "Trip leader")
  tab.click("Chute: Swim")
  tab.type("Note on Chute", "Stay left of the rock.")
  tab.click("Save trip")
  expect tab.texts(css(".summary"))
    == ["1 trip on water like 3.2 ft. Similar water is 2.7 to 4.2 ft."]
  expect tab.texts(css(".bands tr")) == [
    "4 ft and up Unknown: no trips on record",
    "3–4 ft 1 trip 1/1",
    "Under 3 ft Unknown: no trips on record",
  ]
  expect tab.texts(css("#current-title, .current .who b")) == ["Current at 3.2 ft", "Ida"]
  expect tab.is_visible("Written on comparable days")
  expect tab.texts(css(".note blockquote")) == ["Stay left of the rock."]
}

test "a wrong address leads back to today" {
  tab = open_small_log("/nowhere")
  tab.click("Go to today's water")
  expect tab.texts(css("h1")) == ["Gorge"]
}

test "every screen fits a phone and a tablet" {
  set_time_limit(120s)
  tab = open_tab("/")
  for width in [360, 800] {
    tab.resize(width, 800)
    for address in screens {
      tab.visit(address)
      expect not tab.overflows_horizontally(css("html"))
    }

    tab.click("Log a trip")
    expect not tab.overflows_horizontally(css("dialog"))
  }
}

test "nothing that's clicked or typed at random breaks the page" {
  set_time_limit(120s)
  simulate(only: [], () => open_small_log().run_random_steps(60))
}

// The keyboard has another way to these tips. A square's is its own figure, a bar's is on the
// rapid's page, and a key's or a trip's are in the trip form. A gray count has no recent trips.
const said_elsewhere = ".map td, .bar, .key > span, .passages > .swatch, .trips:not(.lately)"

test "every tooltip can be reached by the keyboard" {
  mouse_only = css("[data-tip]:not(button, input, [tabindex='0'], {said_elsewhere})")
  tab = open_tab("/")
  for address in screens {
    tab.visit(address)
    expect tab.count(mouse_only) == 0
  }

  tab.click("Log a trip")
  expect tab.count(css("dialog [data-tip]")) > 0 and tab.count(mouse_only) == 0
}
