import test_tabs { css, open_tab }
import ./testing/tabs { open_small_log }

with test_tabs

const screens: List<Text> = ["/", "/rapids", "/rapids/maytag", "/guides", "/trips", "/setup"]

test "a first visit shows the example, and the chosen stretch is remembered" {
  tab = open_tab("/")
  expect tab.texts(css("h1")) == ["Tamarack Gorge"]
  tab.type("Stretch", "Lower Valley")
  tab.reload()
  expect tab.texts(css("h1")) == ["Lower Valley"]
}

test "a wrong address leads back to today" {
  tab = open_small_log("/nowhere")
  tab.click("Go to today's water")
  expect tab.texts(css("h1")) == ["Gorge"]
}

test "every screen fits a phone and a tablet" {
  set_time_limit(120s)
  tab = open_tab("/")
  for width in [360, 800] {
    tab.resize(width, 800)
    for address in screens {
      tab.visit(address)
      expect not tab.overflows_horizontally(css("html"))
    }

    tab.click("Log a trip")
    expect not tab.overflows_horizontally(css("dialog"))
  }
}

test "nothing that's clicked or typed at random breaks the page" {
  set_time_limit(120s)
  simulate(only: [], () => open_small_log().run_random_steps(60))
}

// The keyboard has another way to these tips. A square's is its own figure, a bar's is on the
// rapid's page, and a key's or a trip's are in the trip form. A gray count has no recent trips.
const said_elsewhere = ".map td, .bar, .key > span, .passages > .swatch, .trips:not(.lately)"

test "every tooltip can be reached by the keyboard" {
  mouse_only = css("[data-tip]:not(button, input, [tabindex='0'], {said_elsewhere})")
  tab = open_tab("/")
  for address in screens {
    tab.visit(address)
    expect tab.count(mouse_only) == 0
  }

  tab.click("Log a trip")
  expect tab.count(css("dialog [data-tip]")) > 0 and tab.count(mouse_only) == 0
}
