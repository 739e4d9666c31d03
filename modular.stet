// Facts about remainders, for the proofs. Nothing here is built.

// The number of whole periods before a tick, and the tick's place in its own period. Unlike `/` and
// `%`, they treat the ticks before 0 like all the others.
internal spec fn lap_of(tick: Int, period: Int) -> Int {
  require period >= 1

  if tick % period < 0 { tick / period - 1 } else { tick / period }
}

internal spec fn phase_of(tick: Int, period: Int) -> Int {
  require period >= 1
  claim 0 <= result < period and tick == lap_of(tick, period) * period + result

  if tick % period < 0 { tick % period + period } else { tick % period }
}

internal proof fn splits_one_way(tick: Int, period: Int, lap: Int, phase: Int) {
  require 0 <= phase < period, tick == lap * period + phase
  claim lap_of(tick, period) == lap and phase_of(tick, period) == phase
}

internal proof fn whole_laps_keep_phase(tick: Int, laps: Int, period: Int) {
  require period >= 1
  claim phase_of(tick + laps * period, period) == phase_of(tick, period)

  splits_one_way(tick + laps * period, period, lap_of(tick, period) + laps, phase_of(tick, period))
}

// A shift can come before or after whole cycles are taken off.
internal proof fn whole_cycles_keep_phase(tick: Int, shift: Int, cycle: Int, period: Int) {
  require period >= 1, cycle >= 1, cycle % period == 0
  claim phase_of(phase_of(tick, cycle) - shift, period) == phase_of(tick - shift, period)

  spec laps = lap_of(tick, cycle) * (cycle / period)
  prove laps * period == lap_of(tick, cycle) * cycle
  whole_laps_keep_phase(phase_of(tick, cycle) - shift, laps, period)
}

internal proof fn phase_steps(tick: Int, period: Int) {
  require period >= 1
  claim phase_of(tick + 1, period)
    == if phase_of(tick, period) + 1 == period { 0 } else { phase_of(tick, period) + 1 }

  if phase_of(tick, period) + 1 == period {
    splits_one_way(tick + 1, period, lap_of(tick, period) + 1, 0)
  } else {
    splits_one_way(tick + 1, period, lap_of(tick, period), phase_of(tick, period) + 1)
  }
}

// Euclid's algorithm, which also finds the multiples of two numbers that add up to their greatest
// common factor.
internal spec data Bezout { factor: Int, x: Int, y: Int }

internal spec fn bezout(a: Int, b: Int) -> Bezout {
  require a >= 1, b >= 0
  claim result.factor >= 1 and result.factor == result.x * a + result.y * b
  decreases b

  if b == 0 { return Bezout { factor: a, x: 1, y: 0 } }
  rest = bezout(b, a % b)
  Bezout { factor: rest.factor, x: rest.y, y: rest.x - a / b * rest.y }
}

proof fn sum_of_multiples(a: Int, b: Int, x: Int, y: Int, factor: Int) {
  require factor >= 1, a % factor == 0, b % factor == 0
  claim (x * a + y * b) % factor == 0

  splits_one_way(x * a + y * b, factor, x * (a / factor) + y * (b / factor), 0)
}

proof fn bezout_divides(a: Int, b: Int) {
  require a >= 1, b >= 0
  claim a % bezout(a, b).factor == 0 and b % bezout(a, b).factor == 0
  decreases b

  if b > 0 {
    bezout_divides(b, a % b)
    sum_of_multiples(b, a % b, a / b, 1, bezout(a, b).factor)
  }
}

internal proof fn bezout_finds_gcd(a: Int, b: Int) {
  require 1 <= a <= Int.max_value(), 1 <= b <= Int.max_value()
  claim bezout(a, b).factor == a.gcd(b)

  bezout_divides(a, b)
  sum_of_multiples(a, b, bezout(a, b).x, bezout(a, b).y, a.gcd(b))
  prove bezout(a, b).factor <= a
  prove a.gcd(b) % bezout(a, b).factor == 0
}

// The least common multiple divides just the numbers that both do.
internal proof fn common_multiples(a: Int, b: Int, n: Int) {
  require 1 <= a <= Int.max_value(), 1 <= b <= Int.max_value()
  claim a * (b / b.gcd(a)) >= 1
  claim (n % (a * (b / b.gcd(a))) == 0) == (n % a == 0 and n % b == 0)

  spec factor = b.gcd(a)
  spec least = a * (b / factor)
  prove least * factor == a * b and least == b * (a / factor)
  if n % a == 0 and n % b == 0 {
    bezout_finds_gcd(b, a)
    spec x = bezout(b, a).x
    spec y = bezout(b, a).y
    prove n * factor == n * x * b + n * y * a
    prove n * x * b == n / a * x * a * b
    prove n * y * a == n / b * y * a * b
    prove n * factor == (n / a * x + n / b * y) * least * factor
    splits_one_way(n, least, n / a * x + n / b * y, 0)
  } else if n % least == 0 {
    splits_one_way(n, a, n / least * (b / factor), 0)
    splits_one_way(n, b, n / least * (a / factor), 0)
  }
}
