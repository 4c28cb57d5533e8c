// All that the sailmaker decides. Everything else is worked out from this.
import ./axes { Axes, half_turn }
import ./battens { Batten }
import ./cloth { Cloth }
import ./sail { Bow, Corner, Distance, Sail }

pub type Angle = Int where -half_turn < it <= half_turn

// The first seam swings about the tack, and passes it at `offset` to its left.
pub data FirstSeam { angle: Angle, offset: Distance = 0 }

pub data Design { sail: Sail, battens: List<Batten>, cloth: Cloth, first_seam: FirstSeam }

// A crosscut mainsail for a dinghy, so that there's something to reshape.
pub fn Design.starter() -> Design {
  corners = [
    Corner { x: 0, y: 0, bow: Bow { depth: 100 } },
    Corner { x: 2700, y: 400, bow: Bow { depth: 400, deepest_at: 55 } },
    Corner { x: 0, y: 5800, bow: Bow { depth: 60, deepest_at: 60 } },
  ]

  Design {
    sail: Sail { corners },
    battens: [
      Batten { height: 220, length: 900 },
      Batten { height: 510, length: 1000 },
      Batten { height: 800, length: 800 },
    ],
    cloth: Cloth { width: 910, overlap: 15 },
    first_seam: FirstSeam { angle: 266 },
  }
}

// Runs from the tack, along the length of the cloth.
pub fn Design.cloth_axes(self) -> Axes {
  Axes { origin: @sail.corners[sail.tack].place(), along: axes.direction(@first_seam.angle) }
}
