// What's shown as the storm plays: the rain, the gauges, the sky and the count of cups.
// At 100 beats a minute a step is 150 ms, and the first lands 450 ms after the press.
import test_tabs { BrowserTab, css, open_tab, wait }

import ../audio/speakers { Speakers }
import ./helpers/page { click_tile, cup_count, gauges, ledger, play_to }
import ./helpers/sound { FakeSpeakers }

with test_tabs, Speakers = FakeSpeakers {}

fn phase(tab: BrowserTab) -> List<Text> { tab.texts(css(".timeline [aria-current=step]")) }

test "the gauges and the ledger count the water as it lands" {
  tab = open_tab("/")
  play_to(tab, 14)
  expect gauges(tab) == ["4/16", "2/4", "3/9", "0/1"]
  expect ledger(tab) == ["Bar 1 of 32", "10 cups caught = 9 in tarps + 1 falling + 0 gone to sea"]
  wait(600ms)
  expect ledger(tab) == ["Bar 2 of 32", "11 cups caught = 10 in tarps + 0 falling + 1 gone to sea"]
}

test "a pause keeps the water, and a tarp that's swept away sends its share downhill" {
  set_time_limit(120s)
  tab = open_tab("/")
  play_to(tab, 11)
  tab.click("Pause")
  wait(5s)
  expect cup_count(tab) == "9 cups caught = 9 in tarps + 0 falling + 0 gone to sea"
  tab.click("Broom")
  click_tile(tab, 1, 3)
  play_to(tab, 0)
  expect cup_count(tab) == "9 cups caught = 6 in tarps + 3 falling + 0 gone to sea"
}

test "the storm stays in a part until it's let go" {
  tab = open_tab("/")
  tab.set_frame_rate(4)
  tab.click("Stay here")
  play_to(tab, 72)
  expect phase(tab) == ["Early rain"] and ledger(tab)[0] == "Bar 1 of 32"
  tab.click("Stay here")
  wait(9600ms)
  expect phase(tab) == ["Sky darkens"] and ledger(tab)[0] == "Bar 5 of 32"
}

test "the storm ends with every cup in the sea, and then starts over dry" {
  tab = open_tab("/")
  tab.set_frame_rate(4)
  tab.click("Easing")
  play_to(tab, 136)

  // Ten tiles are covered. Each gets 4 + 16 + 12 + 80 + 19 cups, but two miss 3 in the dry beat.
  expect ledger(tab)
    == ["The storm has passed", "1,304 cups caught = 0 in tarps + 0 falling + 1,304 gone to sea"]
  expect tab.count(css(".rainbow")) == 1

  play_to(tab, 0)
  expect tab.count(css(".rainbow")) == 0
  expect ledger(tab) == ["Bar 1 of 32", "0 cups caught = 0 in tarps + 0 falling + 0 gone to sea"]
}

test "the first drops are seen falling, and then splash on the stalls that they strike" {
  tab = open_tab("/")
  tab.click("Let it rain")
  wait(400ms)
  expect (tab.count(css(".drop")), tab.count(css(".splash")), tab.count(css(".struck")))
    == (2, 0, 0)
  wait(80ms)
  expect (tab.count(css(".drop")), tab.count(css(".splash"))) == (0, 2)
  expect tab.count(css(".struck.bottles")) == 1 and tab.count(css(".struck.rice")) == 1
  expect tab.count(css(".splash[transform^='translate(31.0 390.0)']")) == 1
}

test "a tarp is drawn with the water that it holds, and pours when it's full" {
  tab = open_tab("/")
  play_to(tab, 4)
  expect (tab.count(css(".pool")), tab.count(css(".gush"))) == (1, 0)
  wait(1500ms)
  expect (tab.count(css(".pool")), tab.count(css(".gush"))) == (3, 1)

  // The widest is a quarter full, so it sags by 3 and half of 24.
  cloth = css(".tarp[transform='translate(496 0)'] .cloth")
  expect tab.attribute(cloth, "d") == "M5.0 7.0Q124.0 39.5 243.0 12.0"
}

test "the sky darkens, and lightning counts down to a downpour that tips every tarp" {
  set_time_limit(120s)
  tab = open_tab("/")
  tab.set_frame_rate(40)
  expect tab.attribute(css(".sky.gloom"), "style") == "opacity: 0;"
  tab.click("Thunder")
  play_to(tab, 0)
  for count in [4, 3, 2, 1] {
    expect tab.texts(css(".countdown")) == ["Downpour in {count}"] and tab.count(css(".bolt")) == 1
    wait(2300ms)
    expect tab.texts(css(".countdown")) == ["Downpour in {count}"] and tab.count(css(".bolt")) == 0
    wait(100ms)
  }

  expect phase(tab) == ["Downpour"] and tab.count(css(".countdown")) == 0
  expect tab.count(css(".band")) == 16
  expect tab.attribute(css(".sky.gloom"), "style") == "opacity: 0.8;"

  // A lip hangs at 32 only while it pours.
  wait(110ms)
  expect tab.count(css(".spout[transform*=' 32.0)']")) == 4
}

test "the band is drawn over the column that's sounding, and the timeline keeps up" {
  tab = open_tab("/")
  play_to(tab, 24)

  // It's on the ninth column, with a fringe on each side.
  expect tab.count(css(".band")) == 3
  for x in [434, 496, 558] {
    expect tab.count(css(".band[transform^='translate({x} ']")) == 1
  }

  expect tab.attribute(css(".phase-early .played"), "style") == "width: 37%;"
  tab.click("Pause")
  wait(1s)
  tab.click("Downpour")
  expect tab.count(css(".played[style='width: 100%;']")) == 3 and phase(tab) == ["Downpour"]
}
