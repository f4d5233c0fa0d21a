import ./storm { Bar, bar_count }
import ./tarp { Tarp }

// A tarp is seen waiting for this many bars before it goes up.
const waiting_bars = 4

// A tarp that's up from the start of its first bar to the end of its last.
pub data TimedTarp { tarp: Tarp, first: Bar = 1, last: Bar = bar_count } where first <= last

pub fn TimedTarp.is_up(self, bar: Bar) -> Bool { @first <= bar <= @last }
pub fn TimedTarp.is_waiting(self, bar: Bar) -> Bool { @first - waiting_bars <= bar < @first }
pub fn TimedTarp.is_up_throughout(self) -> Bool { @first == 1 and @last == bar_count }

pub fn TimedTarp.is_in_way(self, tarp: Tarp, bar: Bar) -> Bool {
  @is_up(bar) and @tarp.overlaps(tarp)
}

pub fn TimedTarp.clashes(self, other: TimedTarp) -> Bool {
  claim result == (@tarp.overlaps(other.tarp) and any bar: Bar { @is_up(bar) and other.is_up(bar) })

  @tarp.overlaps(other.tarp) and @first <= other.last and other.first <= @last
}

// What's left of it if it ends with the bar before this one.
pub fn TimedTarp.before(self, bar: Bar) -> TimedTarp? {
  if @first < bar { TimedTarp { ..self, last: min(@last, bar - 1) } } else { none }
}

pub fn TimedTarp.bars_text(self) -> Text {
  if @first == @last { "bar {@first}" } else { "bars {@first} to {@last}" }
}
