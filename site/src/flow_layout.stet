// Lays out the drawing of where writers started and where their votes went. Lengths are in pixels,
// measured down from the top.
import ../../share/outcome { Tally }
import ../../share/proposal { Side }

// The writers who started on one side and voted one way. `to` is none for those not counted.
pub data Band { from: Side, to: Side?, writers: Int, left_top: Int, right_top: Int, thickness: Int }

pub data Layout { per_writer: Int, height: Int, bands: List<Band> }

// This leaves room for a label between two bars, however thin they are.
const gap = 56

// Those who weren't counted go in the middle, so that only changed minds cross the drawing.
pub const endings: List<Side?> = [:a, none, :b]

pub fn lay_out(tally: Tally) -> Layout {
  everyone = tally.a.headcount() + tally.b.headcount()
  per_writer = max(1, 150 / max(1, everyone))
  var bands = List<Band>()
  var left_top = 0
  for from in Side.all {
    var ending_top = 0
    for to in endings {
      writers = going(tally, from, to)
      above = if from is :b { going(tally, :a, to) } else { 0 }
      thickness = writers * per_writer
      right_top = ending_top + above * per_writer
      if writers > 0 {
        bands.push(Band { from, to, writers, left_top, right_top, thickness })
      }

      left_top += thickness
      ending_top += ending_at(tally, to) * per_writer + gap
    }

    left_top += 2 * gap
  }

  Layout { per_writer, height: everyone * per_writer + 2 * gap, bands }
}

pub fn ending_at(tally: Tally, to: Side?) -> Int { going(tally, :a, to) + going(tally, :b, to) }

fn going(tally: Tally, from: Side, to: Side?) -> Int {
  camp = tally.camp(from)
  vote = to else return camp.uncounted
  if vote == from { camp.stayed } else { camp.switched }
}
