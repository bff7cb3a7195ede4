import ./plain

fn solved(equations: [Equation], blocks: BlockCount) -> List<u64>? {
  var system = System.new(blocks)
  if system.add(equations.size, i => equations[i]) { system.solution() } else { none }
}

test "a small system, worked by hand" {
  equations = [
    Equation { start: 63, band: 0b11, fingerprint: 5 },   // s63 ^ s64 = 5
    Equation { start: 63, band: 0b101, fingerprint: 6 },  // s63 ^ s65 = 6
  ]

  // Nothing decides s65, so it's 0. Then s63 is 6, and s64 is 3.
  top = u64(1) << 63
  expect solved(equations, 2) == [0, top, top, 0, 0, 0, 1, 1, 0, 0, 0, 0]
}

test "an equation that follows from earlier ones is accepted, and a contradiction isn't" {
  earlier: List<Equation> = [
    Equation { start: 0, band: 0b11, fingerprint: 1 },
    Equation { start: 1, band: 0b11, fingerprint: 2 },
  ]

  before = solved(earlier, 2)
  expect before is not none
  expect solved(earlier + [Equation { start: 0, band: 0b11, fingerprint: 1 }], 2) == before
  expect solved(earlier + [Equation { start: 0, band: 0b101, fingerprint: 3 }], 2) == before
  expect solved(earlier + [Equation { start: 0, band: 0b101, fingerprint: 4 }], 2) is none
}

test "the solution is the plain version's, and satisfies every equation" (seed: u32, count: u8) {
  // The larger counts are more than the queue or the 384 slots can hold.
  equations = List.filled_by(2 * Int(count), key => plain.equation_of(u32(key), seed, 6))
  outcome = solved(equations, 6)
  expect outcome == plain.solution(equations, 6)
  if outcome is some(words) {
    expect equations.all(equation => plain.satisfies(words, equation))
  }
}

// An equation over the first six slots, with one bit in each, so that every solution can be tried.
type Narrow { start: Int, band: u8, fingerprint: Bool } where 0 <= start < 3 and band < 8

fn Narrow.equation(self) -> Equation {
  Equation { start: @start, band: u64(@band) * 2 + 1, fingerprint: u8(Int(@fingerprint)) }
}

test "an equation is refused only if no solution exists" (narrows: List<Narrow>) {
  var accepted = List<Equation>(), candidates = List.filled_by(64, slots => u64(slots))
  for narrow in narrows {
    equation = narrow.equation()
    remaining = candidates.filter(slots => {
      ((slots >> equation.start) & equation.band).count_ones() % 2 == equation.fingerprint
    })

    expect (solved(accepted + [equation], 2) is none) == remaining.is_empty()
    if not remaining.is_empty() {
      candidates = remaining
      accepted.push(equation)
    }
  }
}
