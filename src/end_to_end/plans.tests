// The plans that several files of tests share.

// Small enough to work out by hand. Hardness passes from 9 kN to 11 kN, where it ties with each
// limit, and dissolving passes if speed plus 10 times lubricant is at most 40.
pub const small_plan = """
  setting force "kN" from 8 to 12 step 0.5 prefer 10
  setting speed "rpm" from 10 to 50 step 10 prefer 20
  setting moisture "%" from 2 to 2 step 1 prefer 2
  setting lubricant from 0.5 to 1.5 step 0.5 prefer 1
  test hardness "N" formula 5 * force * moisture uncertainty 2 min 88 max 112
  test dissolving "min" formula 0.1 * speed + lubricant uncertainty 0.1 max 4.1
  """

pub const small_counts = """
  Grid: 9 x 5 x 1 x 3 = 135 points
    passing                    40  29.6%
    failing                    95  70.4%
      hardness under 88 N      30  22.2%
      hardness over 112 N      30  22.2%
      dissolving over 4.1 min  63  46.7%

  """

pub const small_range = """
  Operating range: 30 points, all passing
    setting    from  preferred    to  unit
    force       9.0       10.0  11.0  kN
    speed        10         20    30  rpm
    moisture      2          2     2  %
    lubricant   0.5        1.0   1.0

  What blocks each side:
    force below 9.0 kN: hardness under 88 N
      hardness fails at 6 of the next 6 points
        such as force 8.5, speed 10, moisture 2, lubricant 0.5: 85.00 +/- 2 N
    force above 11.0 kN: hardness over 112 N
      hardness fails at 6 of the next 6 points
        such as force 11.5, speed 10, moisture 2, lubricant 0.5: 115.00 +/- 2 N
    speed below 10 rpm: the grid ends
    speed above 30 rpm: dissolving over 4.1 min
      dissolving fails at 10 of the next 10 points
        such as force 9.0, speed 40, moisture 2, lubricant 0.5: 4.500 +/- 0.1 min
    moisture below 2 %: the grid ends
    moisture above 2 %: the grid ends
    lubricant below 0.5: the grid ends
    lubricant above 1.0: dissolving over 4.1 min
      dissolving fails at 5 of the next 15 points
        such as force 9.0, speed 30, moisture 2, lubricant 1.5: 4.500 +/- 0.1 min

  """

// A setting's numbers, as they're written in a plan.
pub data SettingDraft {
  from: Text,
  to: Text,
  step: Text,
  prefer: Text,
  drift: Text? = none,
  places: Text? = none,
}

fn held_at(value: Str, step: Str) -> SettingDraft {
  SettingDraft { from: value, to: value, step, prefer: value }
}

fn SettingDraft.text(self) -> Text {
  var text = "from {@from} to {@to} step {@step} prefer {@prefer}"
  if @drift is some(drift) { text += " drift {drift}" }
  if @places is some(places) { text += " places {places}" }
  text
}

// A plan with one test, whose parts can each be changed before it's written out.
pub data PlanDraft {
  force: SettingDraft,
  speed: SettingDraft,
  moisture: SettingDraft,
  lubricant: SettingDraft,
  test: Text,
  limits: Text,
}

pub fn PlanDraft.text(self) -> Text {
  """
    setting force "kN" {@force.text()}
    setting speed "rpm" {@speed.text()}
    setting moisture "%" {@moisture.text()}
    setting lubricant "%" {@lubricant.text()}
    test {@test} {@limits}
    """
}

// Hardness depends on both force and speed, so either one's drift can miss a limit.
pub const coarse_plan = PlanDraft {
  force: SettingDraft { from: "10", to: "20", step: "0.5", prefer: "15" },
  speed: SettingDraft { from: "20", to: "60", step: "5", prefer: "40" },
  moisture: held_at("2.5", step: "0.5"),
  lubricant: held_at("1", step: "0.25"),
  test: `hardness "N" formula 30 + 6*force - 0.5*speed uncertainty 2`,
  limits: "min 80 max 120",
}

// Only force matters, and its grid is finer than its panel.
pub const panel_plan = PlanDraft {
  force: SettingDraft { from: "10", to: "20", step: "0.02", prefer: "15", drift: "1", places: "1" },
  speed: SettingDraft { from: "30", to: "50", step: "5", prefer: "40" },
  moisture: held_at("2.5", step: "0.1"),
  lubricant: held_at("0.9", step: "0.05"),
  test: `hardness "N" formula 6*force uncertainty 2`,
  limits: "min 78.88 max 107.12",
}
