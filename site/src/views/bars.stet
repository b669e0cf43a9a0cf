// A bar for each result, with a colored stretch for each term. What a term adds goes to the right
// of a zero line, and what it takes away goes to the left.
import ../rules/number { Number }
import ./term_colors { color_of }

// How far a search's bars reach on each side of zero. They share it, so lengths can be compared.
pub type Scale { below: F64, above: F64 }

pub fn Scale.new(all_shares: [List<Number>]) -> Scale {
  below = all_shares.map(shares => shares.sum(share => max(-share, 0))).max() else 0
  above = all_shares.map(shares => shares.sum(share => max(share, 0))).max() else 0
  Scale { below: F64(below), above: if below + above == 0 { 1.0 } else { F64(above) } }
}

fn Scale.percent(self, length: F64) -> F64 { 100.0 * length / (@below + @above) }

// These are percentages of the bar's width.
data Stretch { left: F64, width: F64 }

fn stretches(shares: [Number], scale: Scale) -> List<Stretch> {
  var found = List<Stretch>(), left = scale.percent(scale.below), right = left
  for share in shares {
    width = scale.percent(F64(share).abs())
    if share < 0 {
      left -= width
      found.push(Stretch { left, width })
    } else {
      found.push(Stretch { left: right, width })
      right += width
    }
  }

  found
}

pub view Bar(shares: List<Number>, scale: Scale) {
  zero = scale.percent(scale.below)

  <svg class="bar" viewBox="0 0 100 10" preserveAspectRatio="none" aria-hidden="true">
    for i, stretch in stretches(shares, scale) key i {
      <rect class="term-{color_of(i)}" x={stretch.left} width={stretch.width} y="1" height="8"/>
    }
    <line x1={zero} x2={zero} y1="-1" y2="11"/>
  </svg>
}
