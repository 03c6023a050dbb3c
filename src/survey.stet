// Tries every small set of faults against the tables, and keeps what's worth reading.
import ./fault_sets { extensions, has_more_sets, sets_of }
import ./history { History }
import ./hours { Count, Hours }
import ./tables { Tables, TablesError, check_conditions }
import ./verdict { Situation, Verdict, judge }

pub type SetSize = Int where 1 <= it <= 4, "must be from 1 to 4"

const max_sets = 5_000_000

pub type SurveyError = size_out_of_range(Int) | too_many_sets

pub SurveyError is Shown {
  fn text(self) -> Text {
    match self {
      :size_out_of_range(size) => "the size of the sets must be from 1 to 4, and not {size}"
      :too_many_sets => "there are more sets than the limit of {max_sets.with_commas()}"
    }
  }
}

// How many of the sets of one size get each verdict.
pub data Tally { size: Int, unrestricted: Count = 0, time_limited: Count = 0, forbidden: Count = 0 }

fn Tally.add(edit self, outcome: Verdict) {
  match outcome {
    :unrestricted => @unrestricted += 1
    :time_limited(_) => @time_limited += 1
    :forbidden => @forbidden += 1
  }
}

pub data Survey { counts: List<Tally> }

pub fn Survey.of(rules: Tables, largest: Int, met: [Text]) -> Survey
    fails SurveyError | TablesError {
  if SetSize.of(largest) is none { fail SurveyError.size_out_of_range(largest) }
  check_conditions(rules.conditions, met)
  components = rules.engine.items.filter(item => item.role is :component)
  names = components.map(item => item.name).sorted()
  if has_more_sets(names.size, largest, max_sets) { fail SurveyError.too_many_sets }

  // On a new engine no clock has run, just as if the faults had all appeared a moment ago.
  situation = Situation {
    history: History(),
    conditions: Set.of(met),
    next_flight: Hours { minutes: 1 },
  }

  var counts = List<Tally>()
  for size in 1..=largest {
    var tally = Tally { size }

    // There may be millions of sets of this size, so they aren't all made at once.
    for smaller in sets_of(names, size - 1) {
      for faults in extensions(names, smaller) {
        tally.add(judge(rules, situation, Set.of(faults)))
      }
    }

    counts.push(tally)
  }

  Survey { counts }
}
