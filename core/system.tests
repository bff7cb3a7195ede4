import ./plain

test "a small system, worked by hand" {
  var system = System.new(2)
  expect system.add(Equation { start: 63, band: 0b11, fingerprint: 5 })   // s63 ^ s64 = 5
  expect system.add(Equation { start: 63, band: 0b101, fingerprint: 6 })  // s63 ^ s65 = 6

  // Nothing decides s65, so it's 0. Then s63 is 6, and s64 is 3.
  top = u64(1) << 63
  expect system.solution() == [0, top, top, 0, 0, 0, 1, 1, 0, 0, 0, 0]
}

test "an equation that follows from earlier ones is accepted, and a contradiction isn't" {
  var system = System.new(2)
  expect system.add(Equation { start: 0, band: 0b11, fingerprint: 1 })
  expect system.add(Equation { start: 1, band: 0b11, fingerprint: 2 })
  before = system.solution()
  expect system.add(Equation { start: 0, band: 0b11, fingerprint: 1 })
  expect system.add(Equation { start: 0, band: 0b101, fingerprint: 3 })
  expect not system.add(Equation { start: 0, band: 0b101, fingerprint: 4 })
  expect system.solution() == before
}

test "the solution satisfies just the equations that were accepted" (seed: u32, count: u8) {
  // The larger counts are more than the 192 slots can hold.
  equations = List.filled_by(count, key => Equation.of(u32(key), seed, 3))
  var system = System.new(3)
  accepted = equations.map(equation => system.add(equation))
  words = system.solution()
  expect equations.map(equation => plain.satisfies(words, equation)) == accepted
}

// An equation over the first six slots, with one bit in each, so that every solution can be tried.
type Narrow { start: Int, band: u8, fingerprint: Bool } where 0 <= start < 3 and band < 8

fn Narrow.equation(self) -> Equation {
  Equation { start: @start, band: u64(@band) * 2 + 1, fingerprint: u8(Int(@fingerprint)) }
}

test "an equation is refused only if no solution exists" (narrows: List<Narrow>) {
  var system = System.new(2), candidates = List.filled_by(64, slots => u64(slots))
  for narrow in narrows {
    equation = narrow.equation()
    remaining = candidates.filter(slots => {
      ((slots >> equation.start) & equation.band).count_ones() % 2 == equation.fingerprint
    })

    expect system.add(equation) == not remaining.is_empty()
    if not remaining.is_empty() { candidates = remaining }
  }
}
