// Says which limits stop each side of the box.
import ./grid { Point, Region }
import ./margin { Margin }
import ./plan { Limit, Plan }
import ./search { first_miss }
import ./sweep { sweep }
import ./window { Side }

// A limit that `count` points of a region miss, of which `example` is one.
pub data Miss { limit: Limit, count: Size, example: Point }

// `misses` are those in `layer`, which is the points that the side's next step would add.
pub type Blocker = grid_edge | tests(layer: Region, misses: List<Miss>)

// `margins` are the plan's, here and below.
pub fn blocker(plan: Plan, margins: [Margin], box: Region, side: Side) -> Blocker {
  layer = side.next_layer(box, plan.grid()) else return :grid_edge
  :tests(layer, misses_in(plan, margins, layer))
}

pub fn misses_in(plan: Plan, margins: [Margin], region: Region) -> List<Miss> {
  var misses = List<Miss>()
  for index, limit in plan.limits {
    example = first_miss(margins[index], region) else continue
    count = sweep(margins[index..=index], region).failing
    misses.push(Miss { limit, count, example })
  }

  misses
}
