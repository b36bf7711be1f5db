// Measures the benchmarks' work, and prints it in the one form that test/support.sh reads:
//
//   fill: answer=1000000 ms=98.4 mb=175

import runtime

// What some work returned, how long it took, and the memory that the process had afterward.
pub data Reading { answer: Int, elapsed: Duration, megabytes: Int }

pub fn Reading.print(self, name: Str) {
  ms = @elapsed.float_seconds() * 1000
  Console.print("{name}: answer={@answer} ms={ms.to_fixed(1)} mb={@megabytes}")
}

pub fn megabytes() -> Int {
  (runtime.read(:resident) else panic("no memory reading")) >> 20
}

pub fn measure<E>(work: fn() -> Int fails E) -> Reading fails E {
  start = Clock.monotonic()
  answer = work()
  elapsed = Clock.monotonic() - start
  Reading { answer, elapsed, megabytes: megabytes() }
}

// Measures the work, and prints its line.
pub fn time<E>(name: Str, work: fn() -> Int fails E) fails E { measure(work).print(name) }
