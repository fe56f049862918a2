// Times calls on the table, and prints a line for each kind.

pub data Stopwatch { name: Text, calls: Int = 0, spent: Duration = 0s }

// Adds some work that makes this many calls.
pub fn Stopwatch.time<E>(edit self, calls: Int, work: fn() fails E) {
  start = Clock.monotonic()
  work()
  @spent += Clock.monotonic() - start
  @calls += calls
}

pub fn Stopwatch.print(self) {
  seconds = @spent.float_seconds()
  total = "{@calls.with_commas().pad_start(11)} in {seconds.to_fixed(3)} s"
  each_ns = (seconds * 1e9 / F64(@calls)).to_fixed(1)
  Console.print("  {@name.pad_end(24)} {total} {each_ns.pad_start(7)} ns each")
}

// Prints the line for one stretch of calls, which has just ended.
pub fn report(name: Str, calls: Int, start: MonotonicTime) {
  Stopwatch { spent: Clock.monotonic() - start, name, calls }.print()
}
