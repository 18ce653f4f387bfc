// The parts of the picture that move, and how they ease toward where they should be.
import ./spiral { Point }

pub data Pose {
  // The wheel leans toward this point.
  toward: Point = Point {},
  // How brightly each species flashes, from 0 to 1.
  glows: List<F64> = [],
  // How much of the spiral has been wound, from 0 to 1.
  wound: F64 = 0.0,
  // 0 for the spiral, and 1 for the rings.
  fan: F64 = 0.0,
}

pub fn Pose.glow(self, index: Int) -> F64 { @glows.get(index) else 0.0 }

// This reaches the goal exactly, so that the page can stop painting.
pub fn Pose.eased(self, goal: Pose, seconds: F64) -> Pose {
  part = 1.0 - (-seconds * 9.0).exp()
  Pose {
    toward: Point {
      x: ease(@toward.x, goal.toward.x, part, 0.5),
      y: ease(@toward.y, goal.toward.y, part, 0.5),
    },
    glows: List.filled_by(goal.glows.size, at => ease(@glow(at), goal.glows[at], part, 0.005)),
    wound: step(@wound, goal.wound, seconds / 1.6),
    fan: ease(@fan, goal.fan, 1.0 - (-seconds * 4.5).exp(), 0.002),
  }
}

pub fn blend(from: F64, to: F64, part: F64) -> F64 { from + (to - from) * part }

fn ease(from: F64, to: F64, part: F64, close_enough: F64) -> F64 {
  if (to - from).abs() < close_enough { to } else { blend(from, to, part) }
}

fn step(from: F64, to: F64, most: F64) -> F64 { to.clamp(from - most, from + most) }
