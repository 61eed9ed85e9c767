// The parts of the sky that the survey has promised.
import json { Json }
import ./sky { Declination, Position, RightAscension }

// A box runs east from ra_from to ra_to, through 0 if need be. It has its western and southern
// edges but not the other two, so boxes that touch share no cell.
pub data Box {
  ra_from: RightAscension,
  ra_to: RightAscension,
  dec_from: Declination,
  dec_to: Declination,
}
  where ra_from != ra_to and (ra_from, ra_to) != (360.0, 0.0),
    "has no width (write 0 and 360 to go all the way around)",
    dec_from < dec_to, "must have dec_from below dec_to"

pub type Radius = F64 where 0.0 < it <= 180.0, "must be above 0 and at most 180 degrees"

pub data Circle { ra: RightAscension, dec: Declination, radius: Radius }

pub type Shape = box(Box) | circle(Circle)

pub Shape is Json { tag = :member("type") }

// A region is the union of its shapes.
pub data Region { name: Text, shapes: List<Shape> }

pub Region is Json

pub fn Region.contains(self, position: Position) -> Bool {
  @shapes.any(shape => shape.contains(position))
}

pub fn Shape.contains(self, position: Position) -> Bool {
  match self {
    :box(box) => box.dec_from <= position.dec < box.dec_to and box.spans(position.ra)
    :circle(circle) => circle.is_near(position, 0.0)
  }
}

// This is false only if no part of the shape is within `distance` degrees of the position.
pub fn Shape.may_be_near(self, position: Position, distance: F64) -> Bool {
  match self {
    :box(box) => box.may_be_near(position, distance)
    :circle(circle) => circle.is_near(position, distance)
  }
}

fn Circle.is_near(self, position: Position, distance: F64) -> Bool {
  position.degrees_from(Position { ra: @ra, dec: @dec }) <= @radius + distance + sky.tie_margin
}

fn Box.spans(self, ra: F64) -> Bool {
  if @ra_from < @ra_to { @ra_from <= ra < @ra_to } else { @ra_from <= ra or ra < @ra_to }
}

fn Box.may_be_near(self, position: Position, distance: F64) -> Bool {
  if not (@dec_from - distance <= position.dec <= @dec_to + distance) { return false }

  // From outside its span, the way into the box crosses one of the two meridians that bound it.
  @spans(position.ra) or [@ra_from, @ra_to].any(ra => {
    sine = position.dec.to_radians().cos() * (position.ra - ra).to_radians().sin().abs()
    sine <= distance.to_radians()
  })
}
