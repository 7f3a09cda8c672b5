// Looks for points of a region that miss a margin. That usually takes only a few estimates, however
// large the region is.
import ./grid { Axis, Point, Region }
import ./layout { Layout, word_bits }
import ./margin { Margin }
import ./sweep { sweep }

// Estimates get nowhere along a ridge that touches the limit. So after about this many
// multiplications, which is some 200 estimates of a cubic, the region is swept instead.
const max_work = 32_768

pub fn is_met_throughout(margin: Margin, region: Region) -> Bool {
  var unsettled: List<Region> = [region]
  for _ in 0..max_work / margin.expansion.cost() {
    part = unsettled.pop() else break
    match margin.expansion.estimate(part) {
      :met => {}
      :missed => return false
      :unsure(lowest_part, steepest) => if lowest_part != part {
        unsettled.push(lowest_part)
      } else if part.length(steepest) > 1 {
        (early, late) = part.halves(steepest, 1)
        unsettled.extend([late, early])
      } else if not is_swept_clean(margin, part) {
        return false
      }
    }
  }

  unsettled.is_empty() or is_swept_clean(margin, region)
}

fn is_swept_clean(margin: Margin, region: Region) -> Bool { sweep([margin], region).failing == 0 }

// Returns the first point that misses the margin, in the order of the region's strips.
pub fn first_miss(margin: Margin, region: Region) -> Point? {
  if is_met_throughout(margin, region) { return none }

  Layout { outer, inner, lanes, bits, .. } = Layout.of(region)
  var part = region
  for (axis, width) in [(outer, 1), (inner, 1), (bits, word_bits), (lanes, 1), (bits, 1)] {
    part = first_slice_with_miss(margin, part, axis, width)
  }

  part.low
}

// The region has a miss, and is cut along `axis` into slices that are `width` thick.
fn first_slice_with_miss(margin: Margin, region: Region, axis: Axis, width: Size) -> Region {
  var rest = region
  while rest.length(axis) > width {
    (early, late) = rest.halves(axis, width)
    rest = if is_met_throughout(margin, early) { late } else { early }
  }

  rest
}
