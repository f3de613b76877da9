// An urgent parcel is stranded while it's waiting or held. It then has no flight of its own to
// protect, so the checks go by how soon it could get one.
import ./base { Base }
import ./forecast { Flight, is_on_ready_flight }
import ./harm { is_stranded }
import ./parcel { ParcelId }
import ./plan { Plan }
import ./readiness { has_left, is_urgent }
import ./safety { is_forecast }

// They're in the order in which they were entered. One that has left isn't among them.
pub fn stranded_parcels(base: Base, flights: [Flight]) -> List<ParcelId> {
  claim every plan: Plan {
    every id: ParcelId {
      if is_forecast(base, plan, flights) {
        result.has(id) == (is_stranded(base, plan, id) and not has_left(base, id))
      }
    }
  }

  var found = List<ParcelId>()
  for id, parcel in base.parcels {
    invariant every done: ParcelId {
      found.has(done)
        == (not _rest.has(done)
          and is_urgent(base, done)
          and not is_on_ready_flight(flights, done)
          and not has_left(base, done))
    }

    if parcel.is_urgent and not is_on_ready_flight(flights, id) and not base.has_launched(id) {
      found.push(id)
    }
  }

  found
}
