// Small pieces that several parts of the page draw.
import icons { Icon }
import ../rules/forecast { Flight }
import ../rules/parcel { Parcel }
import ../words

pub view ParcelLabel(parcel: Parcel) {
  details = words.parcel_details(parcel)

  <span class="parcel">
    <span class="title">
      <strong class="clinic" data-tip={parcel.clinic}>{parcel.clinic}</strong>
      if parcel.is_urgent { <span class="badge urgent">"Urgent"</span> }
    </span>
    <small class="details" data-tip={details}>{details}</small>
  </span>
}

pub view Warning(children: view()) {
  <p class="clash"><Icon name={icons.triangle_alert}/>children()</p>
}

// The charge that a flight comes home with, as a bar that has a mark at the reserve.
pub view ReturnGauge(flight: Flight, reserve: Int) {
  <span class="return" class.low={flight.breaks_reserve(reserve)}>
    <span class="figures">
      <strong class="return-charge">{words.return_charge(flight)}</strong>
      <small class="energy">"uses {flight.energy} Wh"</small>
    </span>
    <span class="gauge">
      <span class="level" style.width="{F64(max(flight.return_charge(), 0)) / 10.0}%"></span>
      <span class="reserve" style.left="{reserve}%"></span>
    </span>
  </span>
}
