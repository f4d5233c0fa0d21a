import test_tabs { css, open_tab, wait }

import ../audio/speakers { Speakers }
import ../rules/presets { dove_cot }
import ./helpers/page { choose_from_markets, gauges, has_stall, link_to, save_as }
import ./helpers/sound { FakeSpeakers }

with test_tabs, Speakers = FakeSpeakers {}

// Shares a changed King Jimmy, and returns the link's address on this site.
fn shared_address() -> Text {
  tab = open_tab("/", browser: "sender")
  choose_from_markets(tab, "King Jimmy")
  tab.click("Jerrycan")
  tab.press_in(css(".board"), "enter")
  tab.click("Share")
  tab.click("Copy link")
  link = tab.value("Link")
  expect tab.copied() == link and link.starts_with("http")
  "/#{link.cut('#').1 else ""}"
}

test "the market is still there after a reload, and so is an undo" {
  tab = open_tab("/")
  choose_from_markets(tab, "Dove Cot")
  choose_from_markets(tab, "Bare hillside")
  expect tab.count(css(".stall, .tarp")) == 0
  tab.click("Undo")
  tab.reload()
  expect gauges(tab) == ["0/25", "0/9", "0/4"] and tab.value("Wind") == "78"
}

test "opening a market starts its storm from the beginning" {
  tab = open_tab("/")
  tab.click("Thunder")
  choose_from_markets(tab, "Dove Cot")
  tab.click("Let it rain")
  wait(450ms + 193ms * 5 + 30ms)  // This market is slower, at 78 beats a minute.
  expect tab.is_visible("Bar 1 of 32") and gauges(tab) == ["5/25", "0/9", "0/4"]
}

test "a link gives someone else the same market and storm" {
  tab = open_tab(shared_address())
  expect has_stall(tab, "jerrycan", 0, 0) and gauges(tab) == ["0/36", "0/4", "0/4", "0/1"]
  expect [tab.value("Tuning"), tab.value("The rain eases"), tab.value("Wind")]
    == ["balangi", "seaward", "124"]
}

test "listening to a link leaves one's own market alone" {
  address = shared_address()
  tab = open_tab("/")
  tab.type("Wind", "71")
  tab.visit(address)
  expect tab.value("Wind") == "124"
  expect open_tab("/").value("Wind") == "71"
  tab.click("Undo")
  expect tab.value("Wind") == "71"
}

test "Back from a link shows one's own market, Forward shows the link's, and neither saves" {
  tab = open_tab("/")
  choose_from_markets(tab, "Bare hillside")
  tab.click("Basin")
  tab.press_in(css(".board"), "enter")
  tab.visit(link_to(dove_cot))
  expect tab.count(css(".stall")) == 18
  tab.click("Thunder")
  tab.back()
  expect tab.count(css(".stall")) == 1 and tab.is_visible("Bar 1 of 32")
  tab.forward()
  expect tab.count(css(".stall")) == 18

  // It's still one's own market, so a change to it doesn't put its last version on the shelf.
  tab.back()
  tab.type("Wind", "71")
  tab.click("Markets")
  expect tab.count(css(".saved li")) == 0
}

test "one's own market is put on the shelf when another takes its place" {
  address = shared_address()
  (tab, stale) = (open_tab("/"), open_tab("/"))
  tab.type("Wind", "71")
  match each("a link", "a ready-made market", "another tab") {
    "a link" => {
      tab.visit(address)
      tab.type("Wind", "90")
    }
    "a ready-made market" => choose_from_markets(tab, "Dove Cot")
    else => stale.type("Wind", "90")
  }

  notice = "Your earlier market is kept in Markets, as Unsaved market 1."
  expect tab.is_visible(notice) or stale.is_visible(notice)
  tab.reload()
  expect tab.value("Wind") != "71"
  choose_from_markets(tab, "Unsaved market 1")
  expect tab.value("Wind") == "71"
}

test "nothing is put on the shelf for a change, a reload, or a market that can be opened again" {
  tab = open_tab("/")
  choose_from_markets(tab, "Dove Cot")
  choose_from_markets(tab, "King Jimmy")
  tab.type("Wind", "71")
  tab.reload()
  tab.type("Tuning", "Sunday hymn (wide)")
  for button in ["Undo", "Redo", "Markets"] { tab.click(button) }
  save_as(tab, "Mine")
  tab.click("Open Dove Cot")
  tab.click("Markets")
  expect tab.texts(css(".saved b")) == ["Mine"]
}

test "a change to a shared market outlasts a reload" {
  tab = open_tab(shared_address())
  tab.type("Wind", "90")
  tab.reload()
  expect tab.value("Wind") == "90" and has_stall(tab, "jerrycan", 0, 0)
}

test "a change to a shared market doesn't start its storm again" {
  tab = open_tab("/")
  tab.visit(shared_address())
  tab.back()
  tab.forward()
  tab.click("Thunder")
  tab.type("Wind", "90")
  expect tab.address() == "/" and tab.is_visible("Bar 13 of 32")
}

test "a damaged link is explained, and damaged storage is passed over" {
  tab = open_tab("/")
  tab.store(:local, "piece", `"nonsense"`)
  other = open_tab("/#AQAAZA")
  expect other.is_visible("That link is damaged or cut short, so its market couldn't be opened.")
  expect other.count(css(".stall")) == 26
}

test "a market is saved under a name, which is only replaced knowingly" {
  tab = open_tab("/")
  tab.click("Markets")
  save_as(tab, "  ")
  expect tab.is_disabled("Save") and tab.count(css(".saved li")) == 0
  save_as(tab, " Mine ")
  expect tab.texts(css(".saved b, .saved small")) == ["Mine", "26 stalls and 4 tarps"]

  tab.click("Open Dove Cot")
  tab.click("Markets")
  tab.type("Name this market", "Mine")
  tab.click("Replace")
  expect tab.texts(css(".saved small")) == ["18 stalls and 3 tarps"]

  tab.click("Open Bare hillside")
  tab.reload()
  choose_from_markets(tab, "Mine")
  expect tab.count(css(".stall")) == 18
}

test "a market that's been replaced under its name can be kept too" {
  tab = open_tab("/")
  tab.click("Markets")
  save_as(tab, "Mine")
  tab.click("Open Dove Cot")
  tab.click("Markets")
  save_as(tab, "Mine")
  tab.click("Keep both")
  expect tab.texts(css(".saved b, .saved small"))
    == ["Mine", "18 stalls and 3 tarps", "Mine (earlier)", "26 stalls and 4 tarps"]
}

test "a deleted market can be put back, even if its name has been taken" {
  tab = open_tab("/")
  tab.click("Markets")
  save_as(tab, "Mine")
  tab.click("Delete Mine")
  expect tab.count(css(".saved li")) == 0
  save_as(tab, "Mine")
  tab.click("Put it back")
  expect tab.texts(css(".saved b")) == ["Mine", "Mine (earlier)"]
}

test "two tabs can each save a market" {
  (first, second) = (open_tab("/"), open_tab("/"))
  first.click("Markets")
  second.click("Markets")
  save_as(first, "One")
  save_as(second, "Two")
  expect first.texts(css(".saved b")) == ["One", "Two"]
}

test "a market's thumbnail has its stalls and tarps in their places" {
  tab = open_tab("/")
  tab.click("Markets")
  button = "[aria-label='Open Dove Cot']"
  expect tab.count(css("{button} circle")) == 18
  expect tab.count(css("{button} circle[cx='13'][cy='0']")) == 1
  expect tab.count(css("{button} path[d^='M11 0'][d$='h3']")) == 1
}
