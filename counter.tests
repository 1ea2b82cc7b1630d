expect Counter.new().value() == 0

test "a counter goes up by one at a time, right through a carry" {
  var counter = Counter { low: u64.max_value() - 1, carries: List.filled(each(0, 1), ()) }
  start = counter.value()
  for count in 1..=3 {
    counter.increment()
    expect counter.value() == start + count
  }
}
