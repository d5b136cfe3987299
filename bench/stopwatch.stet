// Prints the mean time of a call, and the sum of its results, so that the work can't be left out.
pub fn time<E>(label: Str, calls: Int, call: fn(Int) -> Int fails E) fails E {
  start = Clock.monotonic()
  var total = 0
  for n in 0..calls { total += call(n) }
  report(label, Clock.monotonic() - start, calls, total)
}

pub fn report(label: Str, elapsed: Duration, calls: Int, total: Int) {
  nanoseconds = elapsed.micros() * 1000 / calls
  Console.print("{label.pad_end(36)} {nanoseconds.with_commas().pad_start(12)} ns  ({total})")
}
