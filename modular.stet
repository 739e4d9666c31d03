// Facts about remainders, for the proofs. Nothing here is built.

// The number of whole periods before a tick, and the tick's place in its own period. Unlike `/` and
// `%`, they treat the ticks before 0 like all the others.
internal spec fn lap_of(tick: Int, period: Int) -> Int {
  require period >= 1

  if tick % period < 0 { tick / period - 1 } else { tick / period }
}

internal spec fn phase_of(tick: Int, period: Int) -> Int {
  require period >= 1
  claim 0 <= result < period and tick == lap_of(tick, period) * period + result

  if tick % period < 0 { tick % period + period } else { tick % period }
}

internal proof fn splits_one_way(tick: Int, period: Int, lap: Int, phase: Int) {
  require 0 <= phase < period, tick == lap * period + phase
  claim lap_of(tick, period) == lap and phase_of(tick, period) == phase
}

internal proof fn whole_laps_keep_phase(tick: Int, laps: Int, period: Int) {
  require period >= 1
  claim phase_of(tick + laps * period, period) == phase_of(tick, period)
}

// A shift can come before or after whole cycles are taken off.
internal proof fn whole_cycles_keep_phase(tick: Int, shift: Int, cycle: Int, period: Int) {
  require period >= 1, cycle >= 1, cycle % period == 0
  claim phase_of(phase_of(tick, cycle) - shift, period) == phase_of(tick - shift, period)

  spec laps = lap_of(tick, cycle) * (cycle / period)
  whole_laps_keep_phase(phase_of(tick, cycle) - shift, laps, period)
}

// Euclid's algorithm, which also finds the multiples of two numbers that add up to their greatest
// common factor.
internal spec data Bezout { factor: Int, x: Int, y: Int }

internal spec fn bezout(a: Int, b: Int) -> Bezout {
  require a >= 1, b >= 0
  claim result.factor >= 1 and result.factor == result.x * a + result.y * b
  decreases b

  if b == 0 { return Bezout { factor: a, x: 1, y: 0 } }
  rest = bezout(b, a % b)
  Bezout { factor: rest.factor, x: rest.y, y: rest.x - a / b * rest.y }
}

proof fn bezout_divides(a: Int, b: Int) {
  require a >= 1, b >= 0
  claim a % bezout(a, b).factor == 0 and b % bezout(a, b).factor == 0
  decreases b

  if b > 0 { bezout_divides(b, a % b) }
}

internal proof fn bezout_finds_gcd(a: Int, b: Int) {
  require 1 <= a <= Int.max_value(), 1 <= b <= Int.max_value()
  claim bezout(a, b).factor == a.gcd(b)

  bezout_divides(a, b)
}

// The least common multiple divides just the numbers that both do.
internal proof fn common_multiples(a: Int, b: Int, n: Int) {
  require 1 <= a <= Int.max_value(), 1 <= b <= Int.max_value()
  claim a * (b / b.gcd(a)) >= 1
  claim (n % (a * (b / b.gcd(a))) == 0) == (n % a == 0 and n % b == 0)

  spec factor = b.gcd(a)
  spec least = a * (b / factor)
  if n % a == 0 and n % b == 0 {
    bezout_finds_gcd(b, a)
    spec laps = n / a * bezout(b, a).x + n / b * bezout(b, a).y

    // The factor is x * b + y * a, so n times it is a multiple of a * b.
    prove n * factor == laps * a * b

    // Dividing by the factor leaves a multiple of the least.
    splits_one_way(n, least, laps, 0)
  }
}
