// Puts the results into words and tables.
import unicode
import ./fraction { Fraction }
import ./plan { Limit, Plan }
import ./sweep { Counts }

pub fn counts_text(plan: Plan, counts: Counts) -> Text {
  grid = plan.grid()
  total = grid.point_count()
  shape = plan.settings.map(setting => (setting.steps + 1).with_commas()).join(" x ")
  var rows: List<List<Text>> = [
    count_row("passing", counts.passing, total),
    count_row("failing", counts.failing, total),
  ]
  for index, limit in plan.limits {
    rows.push(count_row("  {miss_text(limit)}", counts.misses[index], total))
  }

  "Grid: {shape} = {points_text(total)}\n" + indented_table(rows, [:left, :right, :right])
}

fn count_row(label: Str, count: Size, total: Size) -> List<Text> {
  per_point = Fraction.of(total).inverse() else panic("a grid has at least one point")
  percent = Fraction.of(100 * count).mul(per_point).to_fixed(1, :half_up)
  [label, count.with_commas(), "{percent}%"]
}

// Names the way to miss a limit, as in "hardness under 80 N".
fn miss_text(limit: Limit) -> Text {
  direction = match limit.bound {
    :min => "under"
    :max => "over"
  }

  with_unit("{limit.test.name} {direction} {limit.value.text()}", limit.test.unit)
}

fn with_unit(text: Str, unit: Str) -> Text {
  if unit.is_empty() { text } else { "{text} {unit}" }
}

fn points_text(count: Size) -> Text {
  if count == 1 { "1 point" } else { "{count.with_commas()} points" }
}

fn indented_table(rows: [List<Text>], alignments: [unicode.Align]) -> Text {
  unicode.format_table(rows, alignments).lines().map(line => "  {line}\n").join("")
}
