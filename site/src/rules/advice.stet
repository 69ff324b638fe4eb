// Decides which fixes a rider is offered, and proves that none plans to exceed the limit.
import ./baseline { Baseline }
import ./cash { Cash }
import ./fixes { find_fixes }
import ./forecast { forecast_for }
import ./limit { are_within_limits, is_within_limit }
import ./ranking { rank }
import ./rider { Rider }
import ./suggestion { Suggestion }

// The best suggestion of each kind for one rider, with the best of all first. `free` is what the
// safe has that isn't set aside.
pub fn advise(riders: [Rider], index: Size, now: Int, free: Cash = Cash {}) -> List<Suggestion> {
  // A suggested route never plans to exceed the carrying limit, for any rider that it changes.
  claim every suggestion in result {
    if suggestion.equipped(riders) returns equipped {
      every plan in suggestion.plans { is_within_limit(equipped[plan.rider].load, plan.route) }
    }
  }

  var found = find_fixes(Baseline(riders, index, now), free)
  found.sort_by(rank)

  // The search has checked the limit too, but nothing about it is proved. The claim rests on this
  // check alone, which goes by the pouches that each suggestion's order would really leave.
  found.filter(suggestion => are_within_limits(suggestion.equipped(riders), suggestion.plans))
}

// Nobody who takes a suggestion is then shown a stop over the limit on a route that it changed.
pub proof fn advice_clears_the_limit(riders: [Rider], index: Size, now: Int, free: Cash) {
  claim if advise(riders, index, now, free: free) returns suggestions {
    every suggestion in suggestions {
      every plan in suggestion.plans {
        if suggestion.equipped(riders) returns equipped
            and forecast_for(equipped, plan.rider, now, plans: suggestion.plans) returns seen {
          every step in seen.steps { step.outlook is not :trouble(:over_limit(_)) }
        }
      }
    }
  }
}
