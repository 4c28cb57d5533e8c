// Designs that the tests of several modules share.
import random
import ./battens { Batten }
import ./cloth { Cloth }
import ./design { Design, FirstSeam }
import ./plan { Plan }
import ./sail { Bow, Corner, Sail }

// A straight-edged sail with level seams at 1000 and 2000, whose measurements are easy to check.
pub fn plain_design() -> Design {
  corners = [Corner { x: 0, y: 0 }, Corner { x: 1800, y: 0 }, Corner { x: 0, y: 2400 }]
  Design {
    sail: Sail { corners },
    battens: [],
    cloth: Cloth { width: 1020, overlap: 20 },
    first_seam: FirstSeam { angle: 0 },
  }
}

fn between(edit rng: random.Rng, low: Int, high: Int) -> Int { low + rng.below(high - low + 1) }

fn random_design(edit rng: random.Rng) -> Design {
  places: List<(Int, Int)> = if rng.below(2) == 0 {
    [(0, 0), (3000, 0), (0, 6000)]
  } else {
    [(0, 0), (4000, 0), (3000, 6000), (0, 4000)]
  }

  corners = places.map(((x, y)) => Corner {
    x: x + between(edit rng, -1500, 1500),
    y: y + between(edit rng, -1500, 1500),
    bow: Bow {
      depth: rng.below(3) * between(edit rng, -400, 400),
      deepest_at: between(edit rng, 30, 70),
    },
  })

  slats = List.filled_by(rng.below(5), _ => Batten {
    height: between(edit rng, 1, 999),
    length: between(edit rng, 1, 4000),
    tilt: between(edit rng, -800, 800),
    pocket_width: between(edit rng, 1, 120),
  })

  Design {
    sail: Sail { corners },
    battens: slats,
    cloth: Cloth { width: between(edit rng, 200, 1500), overlap: between(edit rng, 0, 60) },
    first_seam: FirstSeam {
      angle: between(edit rng, -1799, 1800),
      offset: rng.below(2) * between(edit rng, -9000, 9000),
    },
  }
}

// A Design that's generated field by field is nearly always tangled, so this starts from a sail.
pub fn random_plan(seed: u32) -> Plan {
  var rng = random.new(seed)
  loop {
    return Plan.of(random_design(edit rng)) catch _ { continue }
  }
}
