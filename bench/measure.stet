// What the benchmark shares with the tests of speed.

pub data Timed<T> { value: T, elapsed: Duration }

pub fn time<T, E>(work: fn() -> T fails E) -> Timed<T> fails E {
  start = Clock.monotonic()
  value = work()
  Timed { value, elapsed: Clock.monotonic() - start }
}

// The number of edges that the program's argument asks for. If it isn't one, this logs why and
// returns none.
pub fn requested_edge_count(usual: Size) -> Size? {
  argument = Env.args().first() else return usual
  edge_count = Size.of(argument.to_int() else -1)
  if edge_count is none { Log.line("the argument is a number of edges") }
  edge_count
}
