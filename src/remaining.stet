// What is left of a limit, and the choices that the limits of several entries leave.
part proofs/remaining

// A number of minutes or flights. It's negative after a limit has been overrun.
pub data Amount { is_unlimited: Bool, count: Int } where count == 0 or not is_unlimited

pub Amount is Ordered

pub const unlimited = Amount { is_unlimited: true, count: 0 }

pub fn exactly(count: Int) -> Amount { Amount { is_unlimited: false, count } }

// `<` orders these by minutes and then flights, as a verdict lists them. It doesn't say which is
// better, since one may have more minutes and the other more flights. For that, use `covers`.
pub data Remaining { minutes: Amount, flights: Amount }

pub Remaining is Ordered

pub const no_limits = Remaining { minutes: unlimited, flights: unlimited }

pub fn Remaining.covers(self, wanted: Remaining) -> Bool {
  @minutes >= wanted.minutes and @flights >= wanted.flights
}

pub fn covers_all(choices: [Remaining], others: [Remaining]) -> Bool {
  others.all(other => choices.any(choice => choice.covers(other)))
}

// Whether `wanted` asks for no more minutes, and no more flights, than `choice` gives.
pub spec fn is_within(wanted: Remaining, choice: Remaining) -> Bool {
  wanted.minutes <= choice.minutes and wanted.flights <= choice.flights
}

pub spec fn is_within_one(wanted: Remaining, choices: [Remaining]) -> Bool {
  any choice in choices { is_within(wanted, choice) }
}

// The most minutes come first, and no choice equals or beats another in both minutes and flights.
pub spec fn are_trade_offs(choices: [Remaining]) -> Bool {
  every j in 0..choices.size {
    every i in 0..j {
      choices[i].minutes > choices[j].minutes and choices[i].flights < choices[j].flights
    }
  }
}

pub spec fn all_cover(offers: [List<Remaining>], wanted: Remaining) -> Bool {
  every choices in offers {
    any choice in choices { choice.covers(wanted) }
  }
}

// Each number comes from one of the entries' choices.
pub spec fn is_drawn_from(left: Remaining, offers: [List<Remaining>]) -> Bool {
  (left.minutes == unlimited or any choices in offers {
    any choice in choices { choice.minutes == left.minutes }
  })
    and (left.flights == unlimited or any choices in offers {
      any choice in choices { choice.flights == left.flights }
    })
}

// Each entry offers a choice of allowances, and one of them has to cover both the minutes and the
// flights. Returns each amount that all the entries can cover, and that no other equals or beats.
pub fn shared_choices(offers: [List<Remaining>]) -> List<Remaining> {
  claim every choice in result { all_cover(offers, choice) and is_drawn_from(choice, offers) }
  claim every wanted: Remaining {
    if all_cover(offers, wanted) { is_within_one(wanted, result) }
  }

  claim are_trade_offs(result)

  var latest = longest_shared(offers) else return []
  var found: List<Remaining> = [latest]
  while not latest.flights.is_unlimited {
    invariant found.last() == latest and are_trade_offs(found)
    invariant every wanted: Remaining {
      if all_cover(offers, wanted) {
        if wanted.flights <= latest.flights {
          is_within_one(wanted, found)
        } else {
          wanted.minutes < latest.minutes
        }
      }
    }

    // Fewer minutes are only a choice if they come with more flights.
    latest = longest_shared(with_more_flights(offers, latest.flights)) else break
    found.push(latest)
  }

  found
}

fn with_more_flights(offers: [List<Remaining>], flights: Amount) -> List<List<Remaining>> {
  claim every wanted: Remaining {
    if wanted.flights > flights { all_cover(result, wanted) == all_cover(offers, wanted) }
  }

  claim every left: Remaining {
    if is_drawn_from(left, result) {
      is_drawn_from(left, offers) and (left.flights > flights or flights.is_unlimited)
    }
  }

  offers.map(choices => choices.filter(choice => choice.flights > flights))
}

// Returns the most minutes that all the entries can cover, with the most flights that go with
// them, or none if an entry offers nothing.
//
// The minutes are settled first, so that an entry doesn't give up flights for minutes that another
// entry would cut short anyway.
fn longest_shared(offers: [List<Remaining>]) -> Remaining? {
  claim if result is some(best) { all_cover(offers, best) }
  claim every wanted: Remaining {
    if all_cover(offers, wanted) { result is some(best) and wanted <= best }
  }

  claim if result is some(best) { is_drawn_from(best, offers) }

  var minutes = unlimited
  for choices in offers {
    longest = try choices.max_by(choice => choice.minutes)
    minutes = min(minutes, longest.minutes)
  }

  var flights = unlimited
  for choices in offers {
    long_enough = choices.filter(choice => choice.minutes >= minutes)
    most = long_enough.max_by(choice => choice.flights) else panic("the longest is long enough")
    flights = min(flights, most.flights)
  }

  Remaining { minutes, flights }
}
