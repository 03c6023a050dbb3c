// What is left of a limit, and how the limits of several entries add up to one.

// A number of minutes or flights. It's negative after a limit has been overrun.
pub data Amount { is_unlimited: Bool, count: Int } where count == 0 or not is_unlimited

pub Amount is Ordered

pub const unlimited = Amount { is_unlimited: true, count: 0 }

pub fn exactly(count: Int) -> Amount { Amount { is_unlimited: false, count } }

// More minutes are better, and flights break a tie.
pub data Remaining { minutes: Amount, flights: Amount }

pub Remaining is Ordered

pub const no_limits = Remaining { minutes: unlimited, flights: unlimited }

pub fn Remaining.covers(self, wanted: Remaining) -> Bool {
  @minutes >= wanted.minutes and @flights >= wanted.flights
}

// Whether `wanted` asks for no more minutes, and no more flights, than `choice` gives.
pub spec fn is_within(wanted: Remaining, choice: Remaining) -> Bool {
  wanted.minutes <= choice.minutes and wanted.flights <= choice.flights
}

pub spec fn all_cover(offers: [List<Remaining>], wanted: Remaining) -> Bool {
  every choices in offers {
    any choice in choices { choice.covers(wanted) }
  }
}

// Each entry offers a choice of allowances, and one of them has to cover both the minutes and the
// flights. Returns the best that all the entries can cover, or none if one offers nothing.
//
// The minutes are settled first, so that an entry doesn't give up flights for minutes that another
// entry would cut short anyway.
pub fn best_shared(offers: [List<Remaining>]) -> Remaining? {
  claim if result is some(best) { all_cover(offers, best) }
  claim every wanted: Remaining {
    if all_cover(offers, wanted) { result is some(best) and wanted <= best }
  }

  // Each number comes from one of the choices.
  claim if result is some(best) {
    (best.minutes == unlimited or any choices in offers {
      any choice in choices { choice.minutes == best.minutes }
    })
      and (best.flights == unlimited or any choices in offers {
        any choice in choices { choice.flights == best.flights }
      })
  }

  var minutes = unlimited
  for choices in offers {
    longest = try choices.max_by(choice => choice.minutes)
    minutes = min(minutes, longest.minutes)
  }

  var flights = unlimited
  for choices in offers {
    long_enough = choices.filter(choice => choice.minutes >= minutes)
    most = long_enough.max_by(choice => choice.flights) else panic("the longest is long enough")
    flights = min(flights, most.flights)
  }

  Remaining { minutes, flights }
}
