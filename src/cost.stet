// The definition of cost, which only claims use. Every step is added once to the total of each
// open call, and to the own steps of just the innermost.
pub spec data Cost { total: Int = 0, own: Int = 0 }

// There's a cost for each open call, with the outermost first.
pub spec fn charged(costs: [Cost], steps: Int) -> [Cost] {
  opaque

  claim result.size == costs.size
  claim every call in 0..costs.size {
    result[call].total == costs[call].total + steps
      and result[call].own == costs[call].own + if call == costs.size - 1 { steps } else { 0 }
  }

  range_list(0, costs.size).map(call => Cost {
    total: costs[call].total + steps,
    own: costs[call].own + if call == costs.size - 1 { steps } else { 0 },
  })
}

// The open calls' costs when the machine had run `now` steps.
pub spec data Ledger { now: Int = 0, costs: List<Cost> = [] }

// Their costs later on, if no call has begun or ended since.
pub spec fn Ledger.at(self, now: Int) -> [Cost] { charged(@costs, now - @now) }

// No step is counted twice or lost among the calls' own steps, even in recursion.
pub proof fn own_steps_are_counted_once(costs: [Cost], steps: Int) {
  require costs.size > 0

  spec later = charged(costs, steps)
  claim later.sum(cost => cost.own) == costs.sum(cost => cost.own) + steps

  prove later[..costs.size - 1].sum(cost => cost.own)
    == costs[..costs.size - 1].sum(cost => cost.own)
}

pub proof fn charges_add(costs: [Cost], first: Int, second: Int) {
  claim charged(charged(costs, first), second) == charged(costs, first + second)
  claim charged(costs, 0) == costs
}
