import ./coverage
import ./exposures { Exposures }
import ./pointing { Pointing }
import ./regions
import ./stacking { Goal }

const goal = Goal { weight: 1, nights: 1 }

// Both regions are the same circle, which is some fifty cells across.
fn plan_around(ra: F64, dec: F64, nside: Int) -> Plan {
  circle = """
    [\{"type": "circle", "ra": {ra}, "dec": {dec}, "radius": {1500.0 / F64(nside)}}]
    """
  plan.parse("""
    \{"name": "Test", "longitude": 0, "nside": {nside},
     "filters": [\{"name": "g", "depth": 24, "nights": 1}],
     "seasons": [\{"name": "A", "starts": "1970-01-01"}],
     "regions": [\{"name": "A", "shapes": {circle}}, \{"name": "B", "shapes": {circle}}]}
    """)
}

fn finished_by(take frames: List<Frame>, promised: Plan, layout: Camera) -> Int {
  band = Band.new(goal, frames)
  coverage.measure(promised, layout, [band], proof_only(Exposures.new())).whole.finished()
}

test "a footprint has just the promised cells that its frame would add, on any grid" {
  (ra, dec) = each((0.0, 0.0), (90.0, 41.8), (10.0, -90.0))
  promised = plan_around(ra, dec, nside: each(16, 1024, 1 << 29))
  layout = camera.parse("x,y,width,height,status\n10,10,20,20,live")
  [logged, turned] = [10.0, 40.0].map(rotation => {
    Frame { axes: Pointing.from_degrees(ra, dec, rotation).axes(), night: 0, weight: 1 }
  }) else panic("there are two")

  candidates = [logged, turned, turned].map(frame => Candidate { id: "", filter: 0, frame })

  found = find(promised, layout, [Band.new(goal, [logged])], candidates, night: 0)
  added = finished_by([logged, turned], promised, layout) - finished_by([logged], promised, layout)
  all = List.filled_by(added, at => at)
  expect added > 0 and found.cells.size == added
  expect found.offers.map(offer => offer.sees) == [[], all, all]
}

// With so small a field, only a tile's own radius keeps a candidate that's in its far corner.
test "a tiny camera that's aimed at each cell of the sky finds that cell" {
  var promised = plan_around(0.0, 0.0, nside: 16)
  promised.regions[0].shapes = [:circle(regions.Circle { ra: 0.0, dec: 0.0, radius: 180.0 })]
  layout = camera.parse("x,y,width,height,status\n0,0,0.001,0.001,live")
  candidates = grid.faces().flat_map(face => face.split(16)).map(cell => {
    axes = Pointing.from_degrees(cell.center().ra, cell.center().dec, 0.0).axes()
    Candidate { id: "", filter: 0, frame: Frame { axes, night: 0, weight: 1 } }
  })

  found = find(promised, layout, [Band.new(goal, [])], candidates, night: 0)
  expect found.cells.size == candidates.size
  expect found.offers.all(offer => offer.sees.size == 1)
}
