import sim

fn any_powers() -> Powers {
  var powers: Powers = [0; axis_count]
  for _ in 0..Sim.below(max_degree + 1) { powers[sim.one_of([0, Sim.below(axis_count)])] += 1 }
  powers
}

// Schedule.new panics if they don't.
test "the proposed steps pass their check, for terms of any degree" (_seed: u8) {
  var powers = Set.of(List.filled_by(Sim.below(5), _ => any_powers())).keys()
  steps = propose_steps(edit powers)
  expect check_steps(powers, steps)

  if steps.size > 0 { expect not check_steps(powers, steps[1..]) }
}
