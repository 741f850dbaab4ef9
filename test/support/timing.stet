// How the scripts time their work.

pub fn time<E>(work: fn() fails E) -> Duration fails E {
  start = Clock.monotonic()
  work()
  Clock.monotonic() - start
}

pub data TooSlow { what: Text }

TooSlow is Shown {
  fn text(self) -> Text { "{@what} isn't linear" }
}

// Fails if the large input takes over `max_slowdown` times as long as the small ones, which have as
// many tokens in all. A busy machine can slow any one run, so the two are timed side by side up to
// five times.
pub fn expect_linear<E>(
  what: Str,
  max_slowdown: Int,
  time_small: fn() -> Duration fails E,
  time_large: fn() -> Duration fails E,
) fails TooSlow | E {
  for _ in 0..5 {
    usual = time_small()
    taken = time_large()
    Console.print("{what}: {taken.ms()} ms, against {usual.ms()} ms")
    if taken <= usual * max_slowdown { return }
  }

  fail TooSlow { what }
}
