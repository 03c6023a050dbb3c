pub module

// The library's entry point: judges one case against the tables and explains the answer, or surveys
// the tables.
import json { Json }
import ./src/case_meaning
import ./src/engine
import ./src/events
import ./src/history
import ./src/history_meaning { faults_after, open_fault }
import ./src/hours
import ./src/relief
import ./src/remaining
import ./src/repairs
import ./src/survey as surveys
import ./src/survey_meaning
import ./src/tables
import ./src/verdict

// What the tables are made of.
pub type Tables = tables.Tables
pub type Draft = tables.Draft
pub type Engine = engine.Engine
pub type Item = engine.Item
pub type Role = engine.Role
pub type Component = engine.Component
pub type Function = engine.Function
pub type Entry = tables.Entry
pub type Combination = tables.Combination
pub type Allowance = tables.Allowance
pub type Name = engine.Name

// What a case is made of.
pub type Event = events.Event
pub type Change = events.Change
pub type Reading = events.Reading
pub type Hours = hours.Hours
pub type Count = hours.Count
pub type FlightTime = verdict.FlightTime

// What an assessment is made of.
pub type Verdict = verdict.Verdict
pub type Remaining = remaining.Remaining
pub type Amount = remaining.Amount
pub type EntryFinding = verdict.EntryFinding
pub type AllowanceFinding = verdict.AllowanceFinding
pub type Standing = verdict.Standing
pub type Refusal = verdict.Refusal
pub type Repair = repairs.Repair

// What a survey is made of.
pub type Survey = surveys.Survey
pub type Tally = surveys.Tally
pub type SetSize = surveys.SetSize
pub type ListedSet = surveys.ListedSet
pub type Reasons = surveys.Reasons
pub type OutWithNoEntry = surveys.OutWithNoEntry

// Mistakes in the input.
pub type EngineError = engine.EngineError
pub type TablesError = tables.TablesError
pub type HistoryError = history.HistoryError
pub type SurveyError = surveys.SurveyError

// A fault history, oldest event first, to be judged at the reading `now`. `conditions` are the
// relief conditions that are met. If no flight is planned, one minute has to be left.
pub data Case is Json {
  name: Name,
  history: List<Event>,
  now: Reading,
  conditions: List<Name> = [],
  next_flight: FlightTime = Hours { minutes: 1 },
}

// Entries are in the tables' order, and lists of names are sorted.
pub data Assessment {
  verdict: Verdict,
  required_conditions: List<Text>,  // The verdict holds only while these stay met.
  faults: List<Text>,
  unlisted_faults: List<Text>,
  lost_components: List<Text>,  // These haven't failed, but something that they need is out.
  lost_functions: List<Text>,
  lost_essential_functions: List<Text>,
  entries: List<EntryFinding>,
  deciding_faults: List<Text>,
  repairs: List<Repair>,
}

pub fn cases_from_json(source: [u8]) -> List<Case> fails json.Error {
  json.decode_strict<List<Case>>(source)
}

fn Case.situation(self, rules: Tables) -> verdict.Situation {
  claim succeeds == case_meaning.is_valid(rules, self)
  claim if succeeds { case_meaning.describes(rules, self, result) }

  tables.check_conditions(rules.conditions, @conditions)
  verdict.Situation {
    history: history.History.of(rules.engine, @history, @now),
    conditions: Set.of(@conditions),
    next_flight: @next_flight,
  }
}

// Fails if the case names something that the tables don't declare, or its history is impossible.
pub fn assess(rules: Tables, case: Case) -> Assessment fails HistoryError | TablesError {
  claim succeeds == case_meaning.is_valid(rules, case)
  claim if succeeds { case_meaning.is_verdict(rules, case, result.verdict) }
  claim if succeeds {
    case_meaning.requires_just(
      rules,
      case,
      faults_after(case.history),
      result.verdict,
      result.required_conditions,
    )
  }

  claim if succeeds { case_meaning.lists_what_is_out(rules, case, result) }
  claim if succeeds { result.faults.size == faults_after(case.history).size() }

  // Nobody flies with an unrepaired fault that has no allowance, on a failed backup, or past a
  // limit, whichever choice they take and wherever the fault has been moved.
  claim if succeeds {
    every left in verdict.granted(result.verdict) {
      every at, event in case.history {
        if open_fault(case.history, at) is some(position) {
          case_meaning.may_be_carried(rules, case, event, position, left)
        }
      }
    }
  } by {
    case_meaning.open_faults_may_be_carried(rules, case, result.verdict)
  }

  claim if succeeds {
    every repair in result.repairs {
      faults_left = case_meaning.faults_left(case, SpecSet.of(repair.components))
      case_meaning.is_verdict_with(rules, case, faults_left, repair.verdict)
        and case_meaning.requires_just(
          rules, case, faults_left, repair.verdict, repair.required_conditions,
        )
    }
  }

  claim if succeeds and result.faults.size <= 12 {
    case_meaning.suggests_the_smallest(rules, case, result.verdict, result.repairs)
  }

  situation = case.situation(rules)
  failed = situation.history.failed
  proof case_meaning.a_situation_is_judged_as_its_case(rules, case, situation)
  proof case_meaning.a_case_requires_what_its_situation_does(rules, case, situation)
  faults = failed.keys().sorted()
  out = rules.engine.out(failed)
  lost = out.difference(failed).keys().sorted()
  proof engine.same_faults_put_same_out(
    rules.engine.items,
    engine.members(failed),
    faults_after(case.history),
  )
  proof engine.same_faults_are_as_many(failed, faults_after(case.history))
  prove every name: Text { faults.has(name) == failed.has(name) }
  prove every name: Text { lost.has(name) == (out.has(name) and not failed.has(name)) }
  applicable = rules.entries.filter(entry => verdict.applies(entry, out))
  outcome = verdict.judge(rules, situation, failed)
  proof case_meaning.a_case_has_the_same_smallest_repairs(rules, case, situation, outcome)

  Assessment {
    verdict: outcome,
    required_conditions: relief.required_conditions(rules, situation, failed, outcome),
    faults,
    unlisted_faults: faults.filter(name => not rules.listed.has(name)),
    lost_components: lost.filter(name => rules.engine.role(name) == :component),
    lost_functions: lost.filter(name => rules.engine.role(name) != :component),
    lost_essential_functions: lost.filter(name => rules.engine.role(name) == :essential_function),
    entries: applicable.map(entry => situation.finding(entry, out)),
    deciding_faults: repairs.deciding_faults(rules, situation),
    repairs: repairs.suggest_repairs(rules, situation),
  }
}

// Judges every set of 1 to `largest` components, as if its faults had just appeared, with just the
// conditions in `met`. Fails if `largest` isn't from 1 to 4, a condition isn't declared, or there
// are more than 5,000,000 sets.
pub fn survey(rules: Tables, largest: Int, met: [Text] = []) -> Survey
    fails SurveyError | TablesError {
  claim if succeeds {
    survey_meaning.is_survey(rules, largest, SpecSet.of(met), rules.engine.components(), result)
  }

  Survey.of(rules, largest, met)
}
