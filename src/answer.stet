// Works out all that the report says of a plan.
import parallel
import ./blockers { Blocker, Miss, are_misses_in, blocker, is_blocker_of, misses_in }
import ./card { CardRow, card_rows, is_card_for }
import ./counts { Counts }
import ./drift { is_within_drift, stays_in }
import ./grid { Point, Region }
import ./margin { Margin }
import ./nearest {
  is_nearest_on_panel, is_nearest_safe_point, nearest_on_panel, nearest_safe_point,
}
import ./panel { can_key_in }
import ./plan { Plan }
import ./range { Side, all_sides, is_operating_range, operating_range, safe_set_points }
import ./sweep { sweep }

pub data Answer { counts: Counts, verdict: Verdict }

// There's no Nearest if no set point is safe.
pub type Verdict = range(Recommendation) | no_range(Reason, Nearest?)

// `blockers` are in the order of `all_sides`. There's a card if any setting has a panel's places.
pub data Recommendation {
  range: Region,
  set_points: Region,
  blockers: List<Blocker>,
  card: List<CardRow>?,
}

// Why the preferred point isn't safe. Its drift leaves the grid at the `overruns`, and `reach` is
// the part of its drift that's on the grid.
pub type Reason =
  | point_fails(misses: List<Miss>)
  | drift_fails(overruns: List<Side>, reach: Region, misses: List<Miss>)

pub data Nearest { point: Point, on_panel: PanelPoint }

pub type PanelPoint = no_panel | takes_none | takes(Point)

pub spec fn Answer.is_right_for(self, plan: Plan) -> Bool {
  (@verdict is :range(_)) == plan.is_safe(plan.preferred()) and match @verdict {
    :range(recommendation) => recommendation.is_right_for(plan)
    :no_range(reason, nearest) =>
      reason.is_right_for(plan) and is_nearest_for(nearest, plan, @counts)
  }
}

pub fn answer_for(plan: Plan) -> Answer {
  claim result.is_right_for(plan)
  claim result.counts.passing + result.counts.failing == plan.grid().point_count()

  margins = plan.margins()
  (counts, finding) =
    parallel.both_complete(() => sweep(margins, plan.grid()), () => try_preferred(plan, margins))
  verdict: Verdict = match take finding {
    :safe(recommendation) => :range(recommendation)
    :not_safe(reason) => :no_range(reason, find_nearest(plan, margins, counts))
  }

  Answer { counts, verdict }
}

// The part of a verdict that doesn't need the counts, and so is worked out during the sweep.
type Finding = safe(Recommendation) | not_safe(Reason)

fn try_preferred(plan: Plan, margins: [Margin]) -> Finding {
  proved require plan.has_margins(margins)
  claim (result is :safe(_)) == plan.is_safe(plan.preferred())
  claim if result is :safe(recommendation) { recommendation.is_right_for(plan) }
  claim if result is :not_safe(reason) { reason.is_right_for(plan) }

  match operating_range(plan, margins) {
    some(range) => :safe(recommend(plan, margins, range))
    none => :not_safe(find_reason(plan, margins))
  }
}

spec fn Recommendation.is_right_for(self, plan: Plan) -> Bool {
  is_operating_range(@range, plan)
    and (every point: Point {
      @set_points.has(point) == stays_in(@range, point, plan.drift())
    })
    and (every point: Point {
      if @set_points.has(point) { plan.is_safe(point) }
    })
    and @blockers.size == all_sides.size
    and (every index, side in all_sides { is_blocker_of(@blockers[index], plan, @range, side) })
    and (@card is not none) == plan.has_panel()
    and if @card is some(rows) { is_card_for(rows, plan, @range) }
}

fn recommend(plan: Plan, margins: [Margin], range: Region) -> Recommendation {
  proved require plan.has_margins(margins) and is_operating_range(range, plan)
  claim result.is_right_for(plan)

  Recommendation {
    range,
    set_points: safe_set_points(plan, range),
    blockers: all_sides.map(side => blocker(plan, margins, range, side)),
    card: if plan.has_panel() { card_rows(plan, range) } else { none },
  }
}

spec fn Reason.is_right_for(self, plan: Plan) -> Bool {
  preferred = plan.preferred()
  match self {
    :point_fails(misses) => not misses.is_empty() and any region: Region {
      region.low == preferred
        and region.high == preferred
        and are_misses_in(misses, plan.limits, region)
    }
    :drift_fails(_, reach, misses) => (every limit in plan.limits { limit.is_met(preferred) })
      and (every point: Point {
        reach.has(point) == (plan.has(point) and is_within_drift(point, preferred, plan.drift()))
      })
      and are_misses_in(misses, plan.limits, reach)
  }
}

fn find_reason(plan: Plan, margins: [Margin]) -> Reason {
  proved require plan.has_margins(margins) and not plan.is_safe(plan.preferred())
  claim result.is_right_for(plan)

  preferred = plan.preferred()
  misses = misses_in(plan, margins, Region { low: preferred, high: preferred })
  if not misses.is_empty() { return :point_fails(misses) }

  overruns = all_sides.filter(side => side.is_overrun(plan))
  reach = plan.reach()
  :drift_fails(overruns, reach, misses_in(plan, margins, reach))
}

// A passing count of 0 is taken on trust, since the counts are only partly proved.
spec fn is_nearest_for(nearest: Nearest?, plan: Plan, counts: Counts) -> Bool {
  match nearest {
    some(found) => is_nearest_safe_point(found.point, plan) and found.on_panel.is_right_for(plan)
    none => counts.passing == 0 or every point: Point { not plan.is_safe(point) }
  }
}

fn find_nearest(plan: Plan, margins: [Margin], counts: Counts) -> Nearest? {
  proved require plan.has_margins(margins)
  claim is_nearest_for(result, plan, counts)

  // Where no point passes, the counts show that far sooner than a search can.
  if counts.passing == 0 { return none }

  point = try nearest_safe_point(plan, margins)
  Nearest { point, on_panel: find_panel_point(plan, margins, point) }
}

spec fn PanelPoint.is_right_for(self, plan: Plan) -> Bool {
  match self {
    :no_panel => not plan.has_panel()
    :takes_none => plan.has_panel()
      and every point: Point { not (plan.is_safe(point) and can_key_in(point, plan)) }
    :takes(point) => plan.has_panel() and is_nearest_on_panel(point, plan)
  }
}

fn find_panel_point(plan: Plan, margins: [Margin], nearest_of_all: Point) -> PanelPoint {
  proved require plan.has_margins(margins) and is_nearest_safe_point(nearest_of_all, plan)
  claim result.is_right_for(plan)

  if not plan.has_panel() { return :no_panel }

  point = nearest_on_panel(plan, margins, nearest_of_all) else return :takes_none
  :takes(point)
}
