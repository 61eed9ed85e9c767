import random

fn box(ra_from: F64, ra_to: F64, dec_from: F64, dec_to: F64) -> Region {
  Region { name: "box", shapes: [:box(Box { ra_from, ra_to, dec_from, dec_to })] }
}

fn circle(ra: F64, dec: F64, radius: F64) -> Region {
  Region { name: "circle", shapes: [:circle(Circle { ra, dec, radius })] }
}

test "a box may wrap through right ascension 0" {
  region = box(350.0, 10.0, -5.0, 5.0)
  expect [350.0, 359.9, 0.0, 9.9].all(ra => region.contains(Position { ra, dec: 0.0 }))
  expect not [349.9, 10.0, 180.0].any(ra => region.contains(Position { ra, dec: 0.0 }))
}

test "a point on an edge belongs to just one of the boxes that meet there" {
  quarters = [
    box(0.0, 10.0, 0.0, 5.0),
    box(0.0, 10.0, -5.0, 0.0),
    box(350.0, 360.0, 0.0, 5.0),
    box(350.0, 0.0, -5.0, 0.0),
  ]
  expect quarters.count(region => region.contains(Position { ra: 0.0, dec: 0.0 })) == 1
}

test "a circle reaches over the pole" {
  region = circle(0.0, 89.0, 2.0)
  expect region.contains(Position { ra: 180.0, dec: 89.1 })
  expect not region.contains(Position { ra: 180.0, dec: 88.9 })
}

test "a distant region isn't near" {
  expect not box(350.0, 10.0, -5.0, 5.0).shapes[0].may_be_near(Position { ra: 20.0, dec: 0.0 }, 5.0)
  expect not circle(0.0, 90.0, 2.0).shapes[0].may_be_near(Position { ra: 20.0, dec: 80.0 }, 5.0)
}

test "a region is as near as any point that it contains" (ra: u16, dec: u8) {
  position = Position { ra: F64(ra % 360), dec: F64(dec % 181) - 90.0 }
  for (region, inside) in [
    (box(350.0, 10.0, -5.0, 5.0), Position { ra: 350.0, dec: 4.0 }),
    (box(20.0, 30.0, 80.0, 90.0), Position { ra: 29.9, dec: 89.9 }),
    (box(5.0, 300.0, -70.0, -60.0), Position { ra: 5.0, dec: -70.0 }),
    (circle(0.0, -89.0, 2.0), Position { ra: 180.0, dec: -89.1 }),
  ] {
    expect region.contains(inside)
    expect region.shapes[0].may_be_near(position, position.degrees_from(inside) + 1e-9)
  }
}

test "a region is the union of all its shapes" {
  var region = Region { name: "many", shapes: [] }
  for at in 0..12 {
    ra = 30.0 * F64(at) + 5.0
    shape = if at % 2 == 0 { circle(ra, 0.0, 1.0) } else { box(ra - 1.0, ra + 1.0, -1.0, 1.0) }
    region.shapes += shape.shapes
  }

  inside = Position { ra: 30.0 * F64(each(0..12)) + 5.0, dec: 0.0 }
  expect region.contains(inside) and region.shapes.any(shape => shape.may_be_near(inside, 0.001))
  expect not region.contains(Position { ..inside, ra: inside.ra + 2.0 })
}

test "a circle holds its edge, and nothing a hundredth of the finest cell beyond" (seed: u32) {
  var rng = random.new(seed)
  (ra, south, tenths) = (F64(rng.below(3600)) / 10.0, -rng.below(901), 1 + rng.below(899))
  region = circle(ra, F64(south) / 10.0, F64(tenths) / 10.0)
  edge = Position { ra, dec: F64(south + tenths) / 10.0 }
  expect region.contains(edge)
  expect not region.contains(Position { ra, dec: edge.dec + 1e-9 })
}
