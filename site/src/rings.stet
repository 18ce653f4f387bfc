// Where the rings lie. Each species has one, and the lit species' fans out into a lane for each
// year.
import ./calendar { Place }
import ./chart { Strand }
import ./pose { Pose, blend }
import ./spiral { Spiral, bead_clearance, inner_radius, outer_radius }

pub data Band { inner: F64, width: F64 }

pub fn Band.middle(self) -> F64 { @inner + @width / 2.0 }

pub fn Band.outer(self) -> F64 { @inner + @width }

pub fn Band.lane(self, index: Int, count: Int) -> Band {
  width = @width / F64(count)
  Band { inner: @inner + width * F64(index), width }
}

// A lane's beads lie this far from its inner edge.
const bead_inset = 2.0

// The room between a lane's row of beads and the next lane's. Anything pale has to stay in it, or
// it could fill a gap and pass for a zero.
pub fn Band.between_beads(self) -> Band {
  Band { inner: @inner + bead_inset + bead_clearance, width: @width - 2.0 * bead_clearance }
}

// An open ring is as wide as this many closed ones.
const open_width = 11.0

pub fn ring_of(index: Size, pose: Pose) -> Band {
  widths = pose.glows.map(glow => blend(1.0, open_width, glow))
  unit = (outer_radius - inner_radius) / widths.sum()
  Band { inner: inner_radius + unit * widths[..index].sum(), width: unit * widths[index] }
}

// Where a day's mark stands, and how much room it has, on its way from the spiral to its lane. It
// keeps its angle all the way. It's none for a day that has no part in this view.
pub fn perch(place: Place, strand: Strand, spiral: Spiral, ring: Band, fan: F64) -> Band? {
  turn = Band { inner: spiral.radius_at(place), width: spiral.pitch() }
  if fan < 1.0 and not spiral.has(place) { return none }
  if fan == 0.0 { return turn }
  index = try strand.lanes.find_where(visit => visit.from <= place < visit.end())
  lane = ring.lane(index, strand.lanes.size)
  Band {
    inner: blend(turn.inner, lane.inner + bead_inset, fan),
    width: blend(turn.width, lane.width * 0.85, fan),
  }
}
