// What a cell still needs on the night that's being planned, and what one more exposure gives it.
import ./camera { Camera }
import ./depth { Weight }
import ./nights { Night }
import ./sky { Vector }
import ./stacking { Band }

// The weight and the nights that a cell lacks in one filter. Each is 0 or less once there's enough.
pub data Need { weight: i128, nights: Int, has_tonight: Bool }

pub fn Need.at(direction: Vector, band: Band, camera: Camera, tonight: Night) -> Need {
  stack = band.stack_at(direction, camera)
  Need {
    weight: band.goal.weight - stack.weight,
    nights: band.goal.nights - stack.nights,
    has_tonight: band.frames.any(frame => frame.night == tonight and frame.saw(direction, camera)),
  }
}

pub fn Need.is_met(self) -> Bool { @weight <= 0 and @nights <= 0 }

pub fn Need.can_be_helped(self) -> Bool { @weight > 0 or (@nights > 0 and not @has_tonight) }

// What's left after an exposure of this weight tonight.
pub fn Need.after(self, weight: Weight) -> Need {
  Need { weight: @weight - weight, nights: @nights - Int(not @has_tonight), has_tonight: true }
}

// How many cells an exposure would finish, meet and help.
pub data Gain { finishes: Int = 0, meets: Int = 0, helps: Int = 0 }

pub fn Gain.add(edit self, other: Gain) {
  @finishes += other.finishes
  @meets += other.meets
  @helps += other.helps
}

// There's a need for each of the plan's filters, in the same order.
pub data Cell { needs: List<Need> }

pub fn Cell.expose(edit self, filter: Int, weight: Weight) {
  @needs[filter] = @needs[filter].after(weight)
}

// What `expose` would do for this one cell.
pub fn Cell.gain(self, filter: Int, weight: Weight) -> Gain {
  need = @needs[filter]
  if not need.can_be_helped() { return Gain {} }
  if not need.after(weight).is_met() { return Gain { helps: 1 } }

  for at, other in @needs {
    if at != filter and not other.is_met() { return Gain { meets: 1, helps: 1 } }
  }

  Gain { finishes: 1, meets: 1, helps: 1 }
}
