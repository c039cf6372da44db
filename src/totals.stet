// Adds up a night's comparison: each rule's totals, and the figures that compare them.
import ./attempts { Attempt }
import ./comparisons { Comparison, Request, fits_requests }
import ./tracks { Seconds }

// One rule's night. `lost` is the exposure time that was asked for and not tracked.
pub data Totals {
  finished: Int = 0,
  interrupted: Int = 0,
  out_of_reach: Int = 0,
  lost: Seconds = 0,
  turning: Seconds = 0,
  breaks: Int = 0,
}

// The plan's two fields are none if the comparison has no plan.
pub data Summary {
  by_old: Totals,
  by_new: Totals,
  by_plan: Totals?,
  avoided: Int,
  extra_turning: Seconds,
  saved_turning: Seconds?,
}

spec fn finishes(request: Request, outcome: Attempt?) -> Bool {
  outcome is some(made) and made.tracked == request.exposure
}

spec fn is_cut_short(request: Request, outcome: Attempt?) -> Bool {
  outcome is some(made) and made.tracked < request.exposure
}

// Whether these are the totals of a night's first `count` observations.
spec fn Totals.adds_up_until(self, requests: [Request], outcomes: [Attempt?], count: Int) -> Bool {
  indexes = range_list(0, count)
  count <= min(requests.size, outcomes.size)
    and @finished == indexes.count(i => finishes(requests[i], outcomes[i]))
    and @interrupted == indexes.count(i => is_cut_short(requests[i], outcomes[i]))
    and @out_of_reach == indexes.count(i => outcomes[i] is none)
    and @lost.units
      == indexes.sum(i => requests[i].exposure.units - (outcomes[i]?.tracked.units else 0))
    and @turning.units == indexes.sum(i => outcomes[i]?.turning.units else 0)
    and @breaks == indexes.count(i => outcomes[i] is some(made) and made.is_break)
}

spec fn Totals.adds_up(self, requests: [Request], outcomes: [Attempt?]) -> Bool {
  outcomes.size == requests.size and @adds_up_until(requests, outcomes, requests.size)
}

pub fn summarize(comparison: Comparison) -> Summary {
  spec requests = comparison.requests
  spec older = result.by_old
  spec newer = result.by_new
  claim older.adds_up(requests, comparison.by_old) and newer.adds_up(requests, comparison.by_new)
  claim if comparison.by_plan is some(outcomes) {
    result.by_plan is some(planned)
      and planned.adds_up(requests, outcomes)
      and result.saved_turning == newer.turning - planned.turning
  } else {
    result.by_plan is none and result.saved_turning is none
  }

  claim result.avoided == range_list(0, requests.size).count(i => {
    is_cut_short(requests[i], comparison.by_old[i]) and finishes(requests[i], comparison.by_new[i])
  })

  claim result.extra_turning == newer.turning - older.turning

  // The figures can't flatter the new rule: each interruption avoided is one more exposure
  // finished, both rules skip as many targets, and every observation is counted once.
  claim result.avoided == newer.finished - older.finished
  claim result.avoided == older.interrupted - newer.interrupted
  claim older.out_of_reach == newer.out_of_reach and 0 <= newer.lost <= older.lost
  claim newer.finished + newer.interrupted + newer.out_of_reach == requests.size

  by_old = add_up(comparison.requests, comparison.by_old)
  by_new = add_up(comparison.requests, comparison.by_new)
  by_plan = comparison.by_plan.map(outcomes => add_up(comparison.requests, outcomes))
  var avoided = 0
  for i in 0..comparison.requests.size {
    if comparison.is_interruption_avoided(i) { avoided += 1 }
  }

  Summary {
    by_old,
    by_new,
    by_plan,
    avoided,
    extra_turning: by_new.turning - by_old.turning,
    saved_turning: by_plan.map(planned => by_new.turning - planned.turning),
  }
}

fn add_up(requests: [Request], outcomes: [Attempt?]) -> Totals {
  proved require fits_requests(outcomes, requests)
  claim result.adds_up(requests, outcomes)

  var totals = Totals {}
  for i, request in requests {
    invariant totals.adds_up_until(requests, outcomes, i)

    totals.add(request.exposure, outcomes[i])
  }

  totals
}

fn Totals.add(edit self, exposure: Seconds, attempt: Attempt?) {
  Attempt { turning, is_break, tracked, stop, .. } = attempt else {
    @out_of_reach += 1
    @lost += exposure
    return
  }

  if stop is none { @finished += 1 } else { @interrupted += 1 }
  @lost += exposure - tracked
  @turning += turning
  if is_break { @breaks += 1 }
}
