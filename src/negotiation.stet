// A quick search that plans most phrases, but can never show that one is impossible.
//
// Singers take turns choosing their cheapest breaths. The price of a clash rises for as long as it
// lasts, until someone would rather breathe elsewhere.
import random
import ./budget { Budget }
import ./draft { Draft }
import ./music { Choir, Phrase, Plan }
import ./route { RouteCost }

// Costs are compared field by field, so any number of breaths is better than one more clash.
data Cost {
  clashes: Int = 0,
  breaths: Int = 0,
  tie_break: Int = 0,  // This is random, so that singers don't repeat the same choices forever.
}

Cost is Ordered

Cost is RouteCost {
  fn zero() -> Cost { Cost {} }

  fn plus(self, other: Cost) -> Cost {
    Cost {
      clashes: @clashes + other.clashes,
      breaths: @breaths + other.breaths,
      tie_break: @tie_break + other.tie_break,
    }
  }
}

// Returns a plan, or runs out of steps. Each singer has to be able to sing the phrase alone.
pub fn search(choir: Choir, phrase: Phrase, allowance: Budget) -> Plan {
  var budget = copy allowance, rng = random.new(1)
  var state = Draft.new(choir, phrase, edit budget)
  var order = List.filled_by(choir.singers.size, singer => Size(singer))
  loop {
    rng.shuffle(edit order)
    for singer in order {
      state.take_turn(singer, edit budget, (_, prices) => {
        prices.map(clashes => Cost { clashes, breaths: 1, tie_break: rng.below(16) })
      })
    }

    if not state.raise_prices_of_clashes() { return Plan { breaths: state.breaths } }
  }
}
