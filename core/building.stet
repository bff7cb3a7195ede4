// Solves all the shards of a filter, on all cores.

import parallel
import ./equation { key_of }
import ./shards as sharding { Shards }
import ./slots
import ./solver { OutOfRoom, Solution }

// The keys are freed when this returns, so the filter's bytes can take their place.
pub fn solve_shards(hazards: [u32]) -> List<Solution> fails OutOfRoom {
  claim if succeeds {
    result.size <= 1 << 19 and result.is_empty() == hazards.is_empty()
  }

  claim if succeeds {
    every hazard in hazards { is_covered(key_of(hazard), result) }
  }

  claim never panics
  claim terminates

  shards = Shards.of(hazards)
  prove every hazard in hazards { shards.all_keys().has(key_of(hazard)) }
  prove if shards.count > 0 { hazards.map(key_of).has(shards.all_keys()[0]) }
  outcomes = parallel.filled_by(shards.count, shard => solve_shard(shards, shard))
  spec all = outcomes
  prove every shard in 0..shards.count {
    if all[shard] is :solved(solution) { covers_shard(solution, shards, shard) }
  }

  var solutions = List<Solution>()
  for shard, outcome in take outcomes {
    invariant solutions.size == shard,
      every done in 0..shard { covers_shard(solutions[done], shards, done) }

    match outcome {
      :solved(solution) => solutions.push(solution)
      :out_of_room(failure) => fail failure
    }
  }

  prove every key in shards.all_keys() { is_covered(key, solutions) } by {
    shard = sharding.shard_of(key, u32(shards.count))
    unfold covers_shard(solutions[shard], shards, shard)
  }

  solutions
}

// Whether the key's equation is solved in the shard where a query looks for it.
pub spec fn is_covered(key: u32, solutions: [Solution]) -> Bool {
  if not 0 < solutions.size < 1 << 32 { return false }
  solution = solutions[sharding.shard_of(key, u32(solutions.size))]
  slots.solves(solution.words, solution.hasher().equation(key))
}

spec fn covers_shard(solution: Solution, shards: Shards, shard: Int) -> Bool {
  opaque

  every key in shards.all_keys() {
    if sharding.shard_of(key, u32(shards.count)) == shard {
      slots.solves(solution.words, solution.hasher().equation(key))
    }
  }
}

// A proof can't follow a parallel loop that may fail, so a shard's failure is a value.
type Outcome = solved(Solution) | out_of_room(OutOfRoom)

fn solve_shard(shards: Shards, shard: Size) -> Outcome {
  require shard < shards.count
  claim if result is :solved(solution) { covers_shard(solution, shards, shard) }
  claim never panics
  claim terminates

  keys = shards.keys_in(shard)
  :solved(solver.solve(keys, solver.blocks_for(keys.size)) catch e { return :out_of_room(e) })
}
