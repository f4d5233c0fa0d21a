// What's in sight on a laptop and on a phone.
import test_tabs { BoundingBox, BrowserTab, css, open_blank_tab, open_tab, wait }

import ../audio/speakers { Speakers }
import ../rules/piece { Piece }
import ./helpers/page { has_stall, link_to, x_of, y_of }
import ./helpers/sound { FakeSpeakers }
import ./helpers/storage { saved_bars }

with test_tabs, Speakers = FakeSpeakers {}

const turn_it = "Turn your phone sideways for larger tiles."

fn open_at(width: Int, height: Int) -> BrowserTab {
  tab = open_blank_tab()
  tab.add_touch_screen()
  tab.resize(width, height)
  tab.visit(link_to(Piece {}))
  tab
}

// The picture, the play button, the timeline's five parts and 32 bars, the nine tools and the
// switch.
fn instrument(tab: BrowserTab) -> List<BoundingBox> {
  boxes = tab.bounding_boxes(css(".scene, .play, .timeline button, .tool, .from-bar"))
  expect boxes.size == 49
  boxes
}

fn expect_in_sight(tab: BrowserTab, width: Int, height: Int) {
  for box in instrument(tab) {
    expect 0.0 <= box.x and box.x + box.width <= F64(width)
    expect 0.0 <= box.y and box.y + box.height <= F64(height)
  }
}

test "the page fits a phone, and all of it is in sight on a laptop" {
  tab = open_tab("/")
  for part in [css(".hint"), css(".settings")] {
    box = tab.bounding_box(part)
    expect box.y + box.height <= 800.0
  }

  tab.resize(360, 740)
  expect not tab.overflows_horizontally(css("html"))
}

test "a phone that's on its side is played without scrolling" {
  tab = open_at(844, 390)
  expect_in_sight(tab, 844, 390)
  picture = tab.bounding_box(css(".scene"))
  expect picture.width * 62.0 / 1120.0 >= 28.0

  tab.tap("Rice sack")
  tab.finger_down(css(".board"), x_of(0), y_of(5, 0))
  tab.finger_up()
  tab.tap("Downpour")
  tab.tap("Let it rain")
  wait(500ms)
  expect has_stall(tab, "rice", 5, 0) and tab.count(css(".struck.rice")) == 1
  expect tab.is_visible("Bar 17 of 32") and tab.bounding_box(css(".scene")) == picture
}

test "on any phone that's on its side, the whole instrument is in sight and nothing overlaps" {
  set_time_limit(120s)
  tab = open_at(844, 390)

  // The lower heights are what a browser's own bars leave.
  for width in [568, 667, 740, 844, 932, 1000] {
    for height in [280, 320, 360, 390, 430, 500] {
      tab.resize(width, height)
      expect_in_sight(tab, width, height)
      expect not tab.overflows_horizontally(css("html, .timeline, .tool, .from-bar"))
      boxes =
        instrument(tab) + tab.bounding_boxes(css(".loop, .ledger, .hint, .masthead, .settings"))
      for index, box in boxes { expect not boxes[..index].any(other => other.overlaps(box)) }
    }
  }
}

test "only an upright phone is told to turn" {
  (width, height) = each((390, 800), (844, 390), (1366, 768))
  expect open_at(width, height).is_visible(turn_it) == (width == 390)
}

test "a phone that's on its side works the switch and jumps to a bar without scrolling" {
  tab = open_at(844, 390)
  picture = tab.bounding_box(css(".scene"))
  tab.tap("From this bar")
  tab.tap("Bar 7")
  tab.finger_down(css(".board"), x_of(0), y_of(0, 0))
  tab.finger_move(css(".board"), x_of(7), y_of(0, 7))
  tab.finger_up()
  expect saved_bars(tab) == [(7, 32)] and tab.bounding_box(css(".scene")) == picture
}

test "a touch picks a tarp, and its bars are in sight and clear of the hill" {
  (width, height) = each((844, 390), (360, 740), (1280, 800))
  tab = open_at(width, height)
  for tool in ["Tarpaulin", "Set bars"] {
    tab.tap(tool)
    tab.finger_down(css(".board"), x_of(9), y_of(0, 9))
    tab.finger_up()
  }

  tab.type("Last bar", "6")
  tab.tap("Set")
  expect saved_bars(tab) == [(1, 6)] and not tab.overflows_horizontally(css("html"))
  form = tab.bounding_box(css(".picked-bars"))
  expect 0.0 <= form.y and form.y + form.height <= F64(height)
  expect not form.overlaps(tab.bounding_box(css(".tarp")))
}
