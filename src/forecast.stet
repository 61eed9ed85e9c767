// Chooses what to observe on a night, and says how much would then be finished.
import time
import ./camera { Camera }
import ./exposures
import ./footprints { Candidate }
import ./nights
import ./picker { Picker }
import ./plan { Plan }
import ./selection
import ./stacking { Band }

// Areas are counts of cells, as in the summary.
pub data Forecast {
  night: time.Date,
  offered: Int,
  set_aside: Int,
  picks: List<Pick>,
  finished: Int,
}

pub data Pick { id: Text, filter: Text, finishes: Int, meets: Int, helps: Int }

// What could be observed on a night, and how many exposures there's time for.
pub type Request { night: time.Date, max_picks: Int, offered: Int, usable: List<Candidate> }

// `text` is the file of candidates. Each is judged just as it would be in a log.
pub fn parse_request(text: Str, plan: Plan, night: time.Date, max_picks: Int) -> Request {
  moment = nights.start_of(nights.starting_on(night), plan.longitude)
  offered = exposures.parse_candidates(text, plan.filters, moment)
  usable = offered.filter_map((id, exposure) => {
    :counted(filter, frame) = selection.judge(exposure, plan) else return none
    Candidate { id, filter, frame }
  })

  Request { night, max_picks, offered: offered.size, usable }
}

// `bands` has the logs' frames, which have finished `finished_today` cells.
pub fn make(
  request: Request,
  plan: Plan,
  camera: Camera,
  bands: [Band],
  finished_today: Int,
) -> Forecast {
  found = footprints.find(plan, camera, bands, request.usable, nights.starting_on(request.night))
  var chooser = Picker.new(take found.cells, take found.offers)
  var picks = List<Pick>()
  while picks.size < request.max_picks {
    picker.Pick { offer, gain } = chooser.pick() else break
    picks.push(Pick {
      id: offer.id,
      filter: plan.filters[offer.filter].name,
      finishes: gain.finishes,
      meets: gain.meets,
      helps: gain.helps,
    })
  }

  Forecast {
    night: request.night,
    offered: request.offered,
    set_aside: request.offered - request.usable.size,
    finished: finished_today + picks.sum(pick => pick.finishes),
    picks,
  }
}
