// Puts an answer into words and tables. All of it has been worked out already, in answer.stet.
import unicode
import ./answer { Answer, Nearest, PanelPoint, Reason, Recommendation }
import ./blockers { Blocker, Miss }
import ./card { CardRow }
import ./counts { Counts }
import ./fraction { Fraction }
import ./grid { Point, Region }
import ./plan { Limit, Plan, Setting }
import ./range { Side, all_sides }

pub fn report_text(plan: Plan, answer: Answer) -> Text {
  proved require answer.is_right_for(plan)

  verdict = match answer.verdict {
    :range(recommendation) => range_text(plan, recommendation)
    :no_range(reason, nearest) => "{reason_text(plan, reason)}\n{nearest_text(plan, nearest)}"
  }

  "{counts_text(plan, answer.counts)}\n{verdict}"
}

fn counts_text(plan: Plan, counts: Counts) -> Text {
  grid = plan.grid()
  total = grid.point_count()
  shape = plan.settings.map(setting => (setting.steps + 1).with_commas()).join(" x ")
  var rows: List<List<Text>> = [
    count_row("passing", counts.passing, total),
    count_row("failing", counts.failing, total),
  ]
  for index, limit in plan.limits {
    rows.push(count_row("  {miss_text(limit)}", counts.misses[index], total))
  }

  "Grid: {shape} = {points_text(total)}\n" + indented_table(rows, [:left, :right, :right])
}

fn count_row(label: Str, count: Size, total: Size) -> List<Text> {
  per_point = Fraction.of(total).inverse() else panic("a grid has at least one point")
  percent = Fraction.of(100 * count).mul(per_point).to_fixed(1, :half_up)
  [label, count.with_commas(), "{percent}%"]
}

fn range_text(plan: Plan, recommendation: Recommendation) -> Text {
  Recommendation { range, set_points, blockers, card } = recommendation
  var rows: List<List<Text>> = [["setting", "from", "preferred", "to", "unit"]]
  for axis, setting in plan.settings {
    values =
      [range.low[axis], setting.preferred_step, range.high[axis]].map(at => setting.value_text(at))
    rows.push([setting.name] + values + [setting.unit])
  }

  var text = "Operating range: {points_text(range.point_count())}, all passing\n"
  text += indented_table(rows, [:left, :right, :right, :right])
  if plan.settings.any(setting => setting.drift_steps > 0) {
    text += "\n{set_points_text(plan, set_points)}"
  }

  text += "\nWhat blocks each side:\n"
  for index, side in all_sides { text += side_text(plan, range, side, blockers[index]) }
  if card is some(card_rows) { text += "\n{card_text(plan, card_rows)}" }

  text
}

fn set_points_text(plan: Plan, set_points: Region) -> Text {
  var rows: List<List<Text>> = [["setting", "from", "to", "drift", "unit"]]
  for axis, setting in plan.settings {
    values = [set_points.low[axis], set_points.high[axis]].map(at => setting.value_text(at))
    rows.push([setting.name] + values + [setting.drift_text(), setting.unit])
  }

  "Safe set points:\n" + indented_table(rows, [:left, :right, :right, :right])
}

fn card_text(plan: Plan, card: [CardRow]) -> Text {
  var rows: List<List<Text>> = [["setting", "from", "to", "unit"]]
  var unchecked = List<Text>()
  for axis, setting in plan.settings {
    values = card[axis].entry?.end_texts() else ["none", "none"]
    rows.push([setting.name] + values + [setting.unit])
    if card[axis].needs_warning { unchecked.push(setting.name) }
  }

  text = "Operator's card:\n" + indented_table(rows, [:left, :right, :right])
  if unchecked.is_empty() { return text }

  names = unchecked.join(", ")
  "{text}\nWarning: the card allows unchecked values between grid points: {names}\n"
}

fn side_text(plan: Plan, range: Region, side: Side, blocker: Blocker) -> Text {
  match blocker {
    :grid_edge => grid_end_text(plan, side)
    :tests(layer, misses) => {
      limits = misses.map(miss => miss_text(miss.limit)).join(", ")
      details = misses.map(miss => miss_details(plan, miss, layer))
      "  {beyond_text(plan, range, side)}: {limits}\n{details.join("")}"
    }
  }
}

// Names what's beyond a side, as in "force below 13.0 kN".
fn beyond_text(plan: Plan, range: Region, side: Side) -> Text {
  setting = plan.settings[side.axis]
  direction = match side.direction {
    :down => "below"
    :up => "above"
  }

  with_unit("{setting.name} {direction} {setting.value_text(side.edge(range))}", setting.unit)
}

fn grid_end_text(plan: Plan, side: Side) -> Text {
  "  {beyond_text(plan, plan.grid(), side)}: the grid ends\n"
}

fn miss_details(plan: Plan, miss: Miss, layer: Region) -> Text {
  share = "{miss.count.with_commas()} of the next {points_text(layer.point_count())}"
  "    {miss.limit.test.name} fails at {share}\n      {example_text(plan, miss)}\n"
}

fn example_text(plan: Plan, miss: Miss) -> Text {
  "such as {point_text(plan, miss.example)}: {prediction_text(miss)}"
}

fn reason_text(plan: Plan, reason: Reason) -> Text {
  match reason {
    :point_fails(misses) => point_fails_text(plan, misses)
    :drift_fails(overruns, reach, misses) => drift_fails_text(plan, overruns, reach, misses)
  }
}

fn point_fails_text(plan: Plan, misses: [Miss]) -> Text {
  var text = "No operating range: the preferred point fails\n"
  text += "  {point_text(plan, plan.preferred())}\n"
  for miss in misses {
    text += "  {miss_text(miss.limit)}: {prediction_text(miss)}\n"
  }

  text
}

fn drift_fails_text(plan: Plan, overruns: [Side], reach: Region, misses: [Miss]) -> Text {
  var text = "No operating range: the preferred point isn't safe from drift\n"
  text += "  {point_text(plan, plan.preferred())}\n"
  for side in overruns { text += grid_end_text(plan, side) }
  for miss in misses {
    share = "{miss.count.with_commas()} of {points_text(reach.point_count())}"
    text += "  {miss_text(miss.limit)}: {share} within drift\n    {example_text(plan, miss)}\n"
  }

  text
}

fn nearest_text(plan: Plan, nearest: Nearest?) -> Text {
  Nearest { point, on_panel } = nearest else return "No set point is safe\n"
  "Nearest safe set point: {point_text(plan, point)}\n{panel_point_text(plan, on_panel)}"
}

fn panel_point_text(plan: Plan, on_panel: PanelPoint) -> Text {
  match on_panel {
    :no_panel => ""
    :takes_none => "The panel takes no safe set point\n"
    :takes(point) => {
      values = values_text(plan, point, (setting, at) => setting.card_value_text(at))
      "Nearest that the panel takes: {values}\n"
    }
  }
}

fn point_text(plan: Plan, point: Point) -> Text {
  values_text(plan, point, (setting, at) => setting.value_text(at))
}

fn values_text(plan: Plan, point: Point, value_text: fn(Setting, Int) -> Text) -> Text {
  var parts = List<Text>()
  for axis, setting in plan.settings {
    parts.push("{setting.name} {value_text(setting, point[axis])}")
  }

  parts.join(", ")
}

// The prediction is rounded toward failing, so that a narrow miss never looks like a pass.
fn prediction_text(miss: Miss) -> Text {
  limit = miss.limit
  rounding: Round = match limit.bound {
    :min => :floor
    :max => :ceiling
  }

  test = limit.test
  places = max(limit.threshold.places, test.uncertainty.places) + 2
  prediction = miss.prediction.to_fixed(places, rounding)
  with_unit("{prediction} +/- {test.uncertainty.text()}", test.unit)
}

// Names the way to miss a limit, as in "hardness under 80 N".
fn miss_text(limit: Limit) -> Text {
  direction = match limit.bound {
    :min => "under"
    :max => "over"
  }

  with_unit("{limit.test.name} {direction} {limit.threshold.text()}", limit.test.unit)
}

fn with_unit(text: Str, unit: Str) -> Text {
  if unit.is_empty() { text } else { "{text} {unit}" }
}

fn points_text(count: Size) -> Text {
  if count == 1 { "1 point" } else { "{count.with_commas()} points" }
}

fn indented_table(rows: [List<Text>], alignments: [unicode.Align]) -> Text {
  unicode.format_table(rows, alignments).lines().map(line => "  {line}\n").join("")
}
