// Adds up a night's comparison: each rule's totals, and the figures that compare them.
import ./attempts { Attempt }
import ./nights { Comparison }
import ./tracks { Seconds }

// One rule's night. `lost` is the exposure time that was asked for and not tracked.
pub data Totals {
  finished: Int = 0,
  interrupted: Int = 0,
  out_of_reach: Int = 0,
  lost: Seconds = 0,
  turning: Seconds = 0,
}

pub data Summary { by_old: Totals, by_new: Totals, avoided: Int, extra_turning: Seconds }

type Rule = older | newer

spec fn outcome(comparison: Comparison, rule: Rule) -> Attempt? {
  if rule == :older { comparison.by_old } else { comparison.by_new }
}

spec fn finishes(comparison: Comparison, rule: Rule) -> Bool {
  outcome(comparison, rule) is some(made) and made.tracked == comparison.exposure
}

spec fn is_cut_short(comparison: Comparison, rule: Rule) -> Bool {
  outcome(comparison, rule) is some(made) and made.tracked < comparison.exposure
}

spec fn Totals.adds_up(self, night: [Comparison], rule: Rule) -> Bool {
  @finished == night.count(each => finishes(each, rule))
    and @interrupted == night.count(each => is_cut_short(each, rule))
    and @out_of_reach == night.count(each => outcome(each, rule) is none)
    and @lost.units
      == night.sum(each => each.exposure.units - (outcome(each, rule)?.tracked.units else 0))
    and @turning.units == night.sum(each => outcome(each, rule)?.turning.units else 0)
}

pub fn summarize(night: [Comparison]) -> Summary {
  claim result.by_old.adds_up(night, :older) and result.by_new.adds_up(night, :newer)
  claim result.avoided == night.count(each => is_cut_short(each, :older) and finishes(each, :newer))
  claim result.extra_turning == result.by_new.turning - result.by_old.turning

  // The figures can't flatter the new rule: each interruption avoided is one more exposure
  // finished, both rules skip as many targets, and every observation is counted once.
  spec older = result.by_old
  spec newer = result.by_new
  claim result.avoided == newer.finished - older.finished
  claim result.avoided == older.interrupted - newer.interrupted
  claim older.out_of_reach == newer.out_of_reach and 0 <= newer.lost <= older.lost
  claim newer.finished + newer.interrupted + newer.out_of_reach == night.size

  var by_old = Totals {}, by_new = Totals {}
  for comparison in night {
    by_old.add(comparison.exposure, comparison.by_old)
    by_new.add(comparison.exposure, comparison.by_new)
  }

  Summary {
    by_old,
    by_new,
    avoided: night.count(comparison => comparison.is_interruption_avoided()),
    extra_turning: by_new.turning - by_old.turning,
  }
}

pub fn add_up_plan(night: [Comparison], by_plan: [Attempt?]) -> Totals {
  require by_plan.size == night.size
  claim result.finished == by_plan.count(each => each is some(made) and made.stop is none)
  claim result.interrupted == by_plan.count(each => each?.stop is not none)
  claim result.out_of_reach == by_plan.count(each => each is none)
  claim result.lost.units
    == night.sum(each => each.exposure.units) - by_plan.sum(each => each?.tracked.units else 0)
  claim result.turning.units == by_plan.sum(each => each?.turning.units else 0)

  var totals = Totals {}
  for i, comparison in night { totals.add(comparison.exposure, by_plan[i]) }
  totals
}

fn Totals.add(edit self, exposure: Seconds, attempt: Attempt?) {
  Attempt { turning, tracked, stop, .. } = attempt else {
    @out_of_reach += 1
    @lost += exposure
    return
  }

  if stop is none { @finished += 1 } else { @interrupted += 1 }
  @lost += exposure - tracked
  @turning += turning
}
