// A count that can't overflow, so that no checkpoint's id is ever used twice. An Int would last for
// centuries, but a program that says `must not panic` needs a proof.

// Each time that `low` is full, it carries into the size of a list, which only memory limits.
pub type Counter { low: u64, carries: List<()> }

pub fn Counter.new() -> Counter { Counter { low: 0, carries: [] } }

pub fn Counter.value(self) -> i128 { i128(@carries.size) * (i128(u64.max_value()) + 1) + @low }

pub fn Counter.increment(edit self) {
  claim @value() == (old self).value() + 1

  if @low < u64.max_value() {
    @low += 1
  } else {
    @low = 0
    @carries.push(())
  }
}
