// Small parcels that are worked out by hand, for the tests to share.
import ./grid { Cube, Side, Square }
import ./shape { Carton, Shape }

pub fn square(x: Int, y: Int, z: Int, side: Side) -> Square {
  Square { cube: Cube { x, y, z }, side }
}

pub fn carton(low: (Int, Int, Int), high: (Int, Int, Int)) -> Carton {
  Carton {
    low: Cube { x: low.0, y: low.1, z: low.2 },
    high: Cube { x: high.0, y: high.1, z: high.2 },
  }
}

// A slab of 3 by 1 by 2, with a smaller carton on its left end.
pub fn doorstep() -> Shape {
  Shape { cartons: [carton((0, 0, 0), (2, 0, 1)), carton((0, 1, 0), (0, 1, 1))] }
}
