// Says which limits stop each side of the box.
import ./grid { Point, Region }
import ./plan { Limit, Plan }
import ./sweep { sweep }
import ./window { Side }

// A limit that `count` points of a region miss, of which `example` is one.
pub data Miss { limit: Limit, count: Size, example: Point }

// `misses` are those in `layer`, which is the points that the side's next step would add.
pub type Blocker = grid_edge | tests(layer: Region, misses: List<Miss>)

pub fn blocker(plan: Plan, box: Region, side: Side) -> Blocker {
  layer = side.next_layer(box, plan.grid()) else return :grid_edge
  :tests(layer, misses_in(plan, layer))
}

// The grid's map doesn't say why a point fails, so this sweeps the region again for each limit.
pub fn misses_in(plan: Plan, region: Region) -> List<Miss> {
  plan.limits.filter_map(limit => {
    survey = sweep([limit.margin()], region)
    example = try survey.map.find_failure(region)
    Miss { limit, count: survey.counts.failing, example }
  })
}
