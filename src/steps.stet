// The step that a survey's heights were rounded to, as far as they show it.
import cpu/simd512
import ./grid { missing }

// In millimeters
pub type Step = i32 where it is 1 | 10 | 100 | 1000
pub const coarsest: Step = 1000

// The datum is one of the grid's heights, so they differ by whole steps if each is whole steps
// from that.
spec fn are_whole(cells: [i32], step: Step) -> Bool {
  every cell in cells { cell == missing or cell % step == 0 }
}

// A step is a power of 2 times one of 5. `inverse` is the latter's, modulo 2^32.
table Divisor | step: Step | twos: i32 | fives: i32 | inverse: u32 {
  meter       | 1000       | 8         | 125        | 0x26e9_78d5
  decimeter   | 100        | 4         | 25         | 0xc28f_5c29
  centimeter  | 10         | 2         | 5          | 0xcccc_cccd
}

inline fn Divisor.most(self) -> u32 { u32(i32.max_value() / @fives) }

// This divides a multiple of `fives` exactly, and raises it to be from 0 to twice `most`. Any other
// number ends up above that (Hacker's Delight, 10-17).
inline fn Divisor.quotient(self, n: i32) -> u32 { u32.wrap(n) *% @inverse +% @most() }

proof fn finds_multiples(divisor: Divisor, n: i32) {
  claim (n % divisor.step == 0)
    == (n & (divisor.twos - 1) == 0 and divisor.quotient(n) <= 2 * divisor.most())

  prove (n % divisor.fives == 0) == (divisor.quotient(n) <= 2 * divisor.most())
  prove (n % divisor.twos == 0) == (n & (divisor.twos - 1) == 0)
}

// With `%`, this would make a whole run 4% slower.
inline fn Divisor.divides(self, cells: [i32]) -> Bool {
  claim result == are_whole(cells, @step)

  var bits: i32 = 0, largest: u32 = 0
  for at, cell in cells {
    invariant are_whole(cells[..at], @step) == (bits & (@twos - 1) == 0 and largest <= 2 * @most())

    known = if cell == missing { 0 } else { cell }
    proof finds_multiples(self, known)
    bits |= known
    largest = max(largest, @quotient(known))
  }

  bits & (@twos - 1) == 0 and largest <= 2 * @most()
}

// Returns the largest step that suits some more cells, where those before them allowed `so_far`.
pub simd fn refine(so_far: Step, cells: [i32]) -> Step {
  claim result <= so_far and are_whole(cells, result)
  claim every step: Step {
    if step <= so_far and are_whole(cells, step) { step <= result }
  }

  simd512.enable()
  for divisor in Divisor.all {
    if divisor.step <= so_far and divisor.divides(cells) { return divisor.step }
  }

  1
}
