// The library's entry point: judges one case against the tables, and explains the answer.
import json { Json }
import ./engine { Name }
import ./history { Event, History, Reading }
import ./hours { Hours }
import ./repairs { Repair, deciding_faults, suggest_repairs }
import ./tables { Entry, Tables, check_conditions }
import ./verdict { FlightTime, Situation, Standing, Verdict, applies, judge }

// A fault history, oldest event first, to be judged at the reading `now`. `conditions` are the
// relief conditions that are met. If no flight is planned, one minute has to be left.
pub data Case is Json {
  name: Name,
  history: List<Event>,
  now: Reading,
  conditions: List<Name> = [],
  next_flight: FlightTime = Hours { minutes: 1 },
}

pub data AllowanceFinding { name: Text, standing: Standing }

// An entry that applies, and how each of its allowances stands.
pub data EntryFinding { combination: List<Text>, allowances: List<AllowanceFinding> }

// Entries are in the tables' order, and lists of names are sorted.
pub data Assessment {
  verdict: Verdict,
  faults: List<Text>,
  unlisted_faults: List<Text>,
  lost_components: List<Text>,  // These haven't failed, but something that they need is out.
  lost_functions: List<Text>,
  lost_essential_functions: List<Text>,
  entries: List<EntryFinding>,
  deciding_faults: List<Text>,
  repairs: List<Repair>,
}

pub fn cases_from_json(source: [u8]) -> List<Case> { json.decode_strict<List<Case>>(source) }

pub fn Case.situation(self, rules: Tables) -> Situation {
  check_conditions(rules.conditions, @conditions)
  Situation {
    history: History.of(rules.engine, @history, @now),
    conditions: Set.of(@conditions),
    next_flight: @next_flight,
  }
}

fn finding(entry: Entry, situation: Situation, out: Set<Text>) -> EntryFinding {
  allowances = entry.allowances.map(allowance => {
    AllowanceFinding { name: allowance.name, standing: situation.standing(entry, allowance, out) }
  })

  EntryFinding { combination: entry.combination, allowances }
}

// Fails if the case names something that the tables don't declare, or its history is impossible.
pub fn assess(rules: Tables, case: Case) -> Assessment {
  situation = case.situation(rules)
  failed = situation.history.failed
  faults = failed.keys().sorted()
  out = rules.engine.out(failed)
  lost = out.difference(failed).keys().sorted()
  applicable = rules.entries.filter(entry => applies(entry, out))

  Assessment {
    verdict: judge(rules, situation, failed),
    faults,
    unlisted_faults: faults.filter(name => not rules.listed.has(name)),
    lost_components: lost.filter(name => rules.engine.role(name) == :component),
    lost_functions: lost.filter(name => rules.engine.role(name) != :component),
    lost_essential_functions: lost.filter(name => rules.engine.role(name) == :essential_function),
    entries: applicable.map(entry => finding(entry, situation, out)),
    deciding_faults: deciding_faults(rules, situation),
    repairs: suggest_repairs(rules, situation),
  }
}
