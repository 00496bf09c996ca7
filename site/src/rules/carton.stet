// The boxes that make up a parcel, and the ways that they may not meet.
import ./grid { Cube, Side }

// A carton fills the cubes from `low` to `high`, including both.
pub data Carton { low: Cube, high: Cube }

pub fn Carton.holds(self, cube: Cube) -> Bool {
  @low.x <= cube.x <= @high.x and @low.y <= cube.y <= @high.y and @low.z <= cube.z <= @high.z
}

pub fn Carton.cubes(self) -> List<Cube> {
  claim every cube: Cube { result.has(cube) == @holds(cube) }
  claim result.all_distinct(cube => cube)

  var cubes = List<Cube>()
  for x in @low.x..=@high.x {
    for y in @low.y..=@high.y {
      for z in @low.z..=@high.z {
        invariant @lists_up_to(cubes, x, y, z)

        cubes.push(Cube { x, y, z })
      }
    }
  }

  cubes
}

// The list has each cube that comes before this place, once.
spec fn Carton.lists_up_to(self, cubes: [Cube], x: Int, y: Int, z: Int) -> Bool {
  cubes.all_distinct(cube => cube) and every cube: Cube {
    cubes.has(cube) == (@holds(cube) and (cube.x, cube.y, cube.z) < (x, y, z))
  }
}

// No cube is in two cartons.
pub spec fn are_apart(cartons: [Carton]) -> Bool {
  every later in 0..cartons.size {
    every earlier in 0..later {
      every cube: Cube {
        not (cartons[earlier].holds(cube) and cartons[later].holds(cube))
      }
    }
  }
}

// Nowhere do two cartons touch along just an edge, with air on both sides of it.
pub spec fn are_unpinched(cartons: [Carton]) -> Bool {
  every cube: Cube {
    if fills(cartons, cube) { not has_pinched_edge(cartons, cube) }
  }
}

pub spec fn has_pinched_edge(cartons: [Carton], cube: Cube) -> Bool {
  any a: Side {
    any b: Side { touch_at_edge_alone(cartons, cube, a, b) }
  }
}

// There's air beyond the cube's sides `a` and `b`, and a carton beyond the edge between them.
pub spec fn touch_at_edge_alone(cartons: [Carton], cube: Cube, a: Side, b: Side) -> Bool {
  a.is_perpendicular_to(b)
    and not is_filled(cartons, cube.x + a.x, cube.y + a.y, cube.z + a.z)
    and not is_filled(cartons, cube.x + b.x, cube.y + b.y, cube.z + b.z)
    and is_filled(cartons, cube.x + a.x + b.x, cube.y + a.y + b.y, cube.z + a.z + b.z)
}

pub spec fn is_filled(cartons: [Carton], x: Int, y: Int, z: Int) -> Bool {
  any box in cartons {
    box.low.x <= x <= box.high.x and box.low.y <= y <= box.high.y and box.low.z <= z <= box.high.z
  }
}

pub fn fills(cartons: [Carton], cube: Cube) -> Bool {
  claim result == is_filled(cartons, cube.x, cube.y, cube.z)

  cartons.any(carton => carton.holds(cube))
}

// Whether four squares of paper would meet at one of this cube's edges, and not two.
pub fn is_pinched(cartons: [Carton], cube: Cube) -> Bool {
  claim result == has_pinched_edge(cartons, cube)

  outsides = Side.all.filter(side => not fills(cartons, cube.next(side)))
  outsides.any(side => outsides.any(heading => {
    side.is_perpendicular_to(heading) and fills(cartons, cube.next(heading).next(side))
  }))
}
