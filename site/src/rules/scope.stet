import ./storm { Bar }

// When a tool is used. It acts on the tarps that are up in `bar`, and either from that bar on or in
// all of theirs.
pub data Scope { bar: Bar = 1, is_from_bar: Bool = false }

// The earliest bar whose tarps may be changed.
pub fn Scope.first(self) -> Bar {
  if @is_from_bar { @bar } else { 1 }
}
