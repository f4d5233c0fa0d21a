// How a tarp is shown before it goes up.
import test_tabs { css }

import ../../audio/speakers { Speakers }
import ../../rules/sketch { sketch, span }
import ../../rules/timed_tarp { TimedTarp }
import ../helpers/page { gauges, open_market }
import ../helpers/sound { FakeSpeakers }

with test_tabs, Speakers = FakeSpeakers {}

test "a tarp waits for the four bars before its first, with no gauge and no dotted line" {
  first = each(5, 9)
  timed = [TimedTarp { tarp: span(1, 2, 9, :right), first, last: first + 1 }]
  tab = open_market(sketch([], timed: timed))
  for bar in 1..=12 {
    tab.click("Bar {bar}")
    tags = tab.texts(css(".tag[transform='translate(125 72)']"))
    expect tab.count(css(".waiting[x='126'][y='74'][width='492'][fill='none']")) == tags.size
    expect tags == (if first - 4 <= bar < first { ["bar {first}"][..] } else { [] })
    up = if bar == first or bar == first + 1 { 1 } else { 0 }
    expect [".tarp", ".gauge", ".spill-path"].all(part => tab.count(css(part)) == up)
  }
}

test "tags hide neither a stall, a gauge nor each other, however many tarps wait on a tile" {
  set_time_limit(120s)
  timed = [28, 29, 30, 31, 32].flat_map(bar => {
    [span(1, 0, 5, :right), span(2, 0, 0, :left)].map(tarp => TimedTarp {
      tarp,
      first: bar,
      last: bar,
    })
  })

  tab = open_market(sketch(["", each("b", "i", "z", "r", "c", "j"), "i"], timed: timed))
  tab.click("Bar 28")
  expect tab.texts(css(".tag")) == ["29", "29", "30", "30", "31", "31", "32", "32"]
  expect gauges(tab).size == 2

  numbers = tab.bounding_boxes(css(".tag text"))
  for index, box in numbers {
    expect not numbers[..index].any(other => other.overlaps(box))
  }

  others = tab.bounding_boxes(css(".stall, .gauge"))
  for tag in tab.bounding_boxes(css(".tag rect")) {
    expect not others.any(other => other.overlaps(tag))
  }
}

test "a dotted line leads only to a tarp that's up" {
  lower = TimedTarp { tarp: span(3, 4, 4, :left), first: 3, last: 3 }
  tab = open_market(sketch([], [span(0, 2, 4, :right)], timed: [lower]))
  for (bar, end) in [(2, "448.0"), (3, "222.5"), (4, "448.0")] {
    tab.click("Bar {bar}")
    expect tab.count(css(".spill-path[d^='M305 34'][d$='L279.0 {end}']")) == 1
  }
}
