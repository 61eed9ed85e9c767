// What a cell still needs on the night that's being planned, and what one more exposure gives it.
import ./camera { Camera }
import ./depth { Weight }
import ./nights { Night }
import ./quota { Quota }
import ./sky { Vector }
import ./stacking { Band, Frame, Goal }

// The weight and the nights that a cell lacks in one filter. Each is 0 or less once there's enough.
pub data Need {
  weight: i128,
  nights: Int,
  has_tonight: Bool,

  // Tonight's, if the filter has a limit. There are millions of needs, so the box keeps them small.
  quota: Box<Quota>? = none,
}

// Whether this is just what the frames leave to do at a point, counted as the census counts.
pub spec fn Need.is_left_by(
  self,
  frames: [Frame],
  goal: Goal,
  direction: Vector,
  camera: Camera,
  tonight: Night,
) -> Bool {
  @weight == goal.weight - stacking.total_weight(frames, goal.max_per_night, direction, camera)
    and @nights == goal.nights - stacking.separate_nights(frames, direction, camera)
    and @has_tonight
      == any frame in frames { frame.night == tonight and frame.saw(direction, camera) }
    and @quota?.limit == goal.max_per_night
    and if @quota is some(used) {
      is_filled_by(used.value, frames, direction, camera, tonight)
    } else {
      true
    }
}

// Whether the quota has the deepest of tonight's frames that saw the point.
spec fn is_filled_by(
  used: Quota,
  frames: [Frame],
  direction: Vector,
  camera: Camera,
  tonight: Night,
) -> Bool {
  every least: Weight {
    used.count_from(least)
      == min(stacking.count_seen(least, tonight, frames, direction, camera), used.limit)
  }
}

pub fn Need.at(direction: Vector, band: Band, camera: Camera, tonight: Night) -> Need {
  claim result.is_left_by(band.frames, band.goal, direction, camera, tonight)

  stack = band.stack_at(direction, camera)
  Need {
    weight: band.goal.weight - stack.weight,
    nights: band.goal.nights - stack.nights,
    has_tonight: band.frames.any(frame => frame.night == tonight and frame.saw(direction, camera)),
    quota: quota_at(direction, band, camera, tonight),
  }
}

fn quota_at(direction: Vector, band: Band, camera: Camera, tonight: Night) -> Box<Quota>? {
  claim result?.limit == band.goal.max_per_night
  claim if result is some(found) {
    is_filled_by(found.value, band.frames, direction, camera, tonight)
  }

  var used = Quota.new(try band.goal.max_per_night)
  for frame in band.frames {
    if frame.night == tonight and frame.saw(direction, camera) { used.add(frame.weight) }
  }

  Box.of(used)
}

pub fn Need.is_met(self) -> Bool { @weight <= 0 and @nights <= 0 }

// What an exposure of this weight would add to the stack tonight, less any that it would displace.
fn Need.credit(self, weight: Weight) -> i128 {
  if @quota is some(used) { max(weight - used.bar(), 0) } else { weight }
}

pub fn Need.is_helped_by(self, weight: Weight) -> Bool {
  (@weight > 0 and @credit(weight) > 0) or (@nights > 0 and not @has_tonight)
}

fn Need.expose(edit self, weight: Weight) {
  @weight -= @credit(weight)
  @nights -= Int(not @has_tonight)
  @has_tonight = true
  if edit @quota is some(used) { used.add(weight) }
}

// What's left after an exposure of this weight tonight.
pub fn Need.after(take self, weight: Weight) -> Need {
  @expose(weight)
  self
}

// So after any number of picks, a need is met just when the report would say so.
pub proof fn a_pick_counts_as_if_it_were_logged(
  need: Need,
  left: Need,
  frames: [Frame],
  picked: Frame,
  goal: Goal,
  direction: Vector,
  camera: Camera,
) {
  require need.is_left_by(frames, goal, direction, camera, picked.night)
  require left == if picked.saw(direction, camera) { need.after(picked.weight) } else { need }
  claim left.is_left_by(frames + [picked], goal, direction, camera, picked.night)
  claim left.is_met() == goal.is_met_by(frames + [picked], direction, camera)

  if picked.saw(direction, camera) {
    lost = picked.weight - need.credit(picked.weight)
    stacking.a_frame_adds_what_it_does_not_displace(
      frames, picked, lost, goal.max_per_night, direction, camera,
    )
  }
}

// This is why a candidate's footprint can leave out the cells that it doesn't help at first.
pub proof fn a_need_beyond_help_stays_so(need: Need, weight: Weight, other: Weight) {
  require not need.is_helped_by(weight)
  claim not need.after(other).is_helped_by(weight) and need.after(weight).is_met() == need.is_met()

  // Nor does taking it spoil the cell for another.
  claim need.after(weight).is_helped_by(other) == need.is_helped_by(other)
    and need.after(weight).after(other).is_met() == need.after(other).is_met()
}

// How many cells an exposure would finish, meet and help.
pub data Gain { finishes: Int = 0, meets: Int = 0, helps: Int = 0 }

pub fn Gain.add(edit self, other: Gain) {
  @finishes += other.finishes
  @meets += other.meets
  @helps += other.helps
}

// There's a need for each of the plan's filters, in the same order.
pub data Cell { needs: List<Need> }

pub spec fn Cell.is_finished(self) -> Bool {
  every need in @needs { need.is_met() }
}

// The next three say when an exposure that sees the cell counts it.
pub spec fn Cell.is_helped_by(self, filter: Int, weight: Weight) -> Bool {
  @needs.get(filter) is some(need)
    and ((need.weight > 0 and need.credit(weight) > 0)
      or (need.nights > 0 and not need.has_tonight))
}

pub spec fn Cell.is_met_by(self, filter: Int, weight: Weight) -> Bool {
  @needs.get(filter) is some(need)
    and not need.is_met()
    and need.weight <= need.credit(weight)
    and need.nights <= Int(not need.has_tonight)
}

pub spec fn Cell.is_finished_by(self, filter: Int, weight: Weight) -> Bool {
  @is_met_by(filter, weight) and every at, need in @needs { at == filter or need.is_met() }
}

// Whether this is `before` with one more exposure.
pub spec fn Cell.follows(self, before: Cell, filter: Int, weight: Weight) -> Bool {
  @needs.size == before.needs.size and every at, had in before.needs {
    @needs[at] == if at == filter { had.after(weight) } else { had }
  }
}

pub fn Cell.expose(edit self, filter: Int, weight: Weight) {
  claim @follows(old self, filter, weight)
  claim Int(@is_finished())
    == Int((old self).is_finished()) + Int((old self).is_finished_by(filter, weight))

  @needs[filter].expose(weight)
}

// What `expose` would do for this one cell.
pub fn Cell.gain(self, filter: Int, weight: Weight) -> Gain {
  claim result.finishes == Int(@is_finished_by(filter, weight))
  claim result.meets == Int(@is_met_by(filter, weight))
  claim result.helps == Int(@is_helped_by(filter, weight))
  claim result.finishes <= result.meets <= result.helps

  need = @needs[filter]
  if not need.is_helped_by(weight) { return Gain {} }
  if need.weight > need.credit(weight) or need.nights > Int(not need.has_tonight) {
    return Gain { helps: 1 }
  }

  for at, other in @needs {
    if at != filter and not other.is_met() { return Gain { meets: 1, helps: 1 } }
  }

  Gain { finishes: 1, meets: 1, helps: 1 }
}
