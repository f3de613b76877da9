// Finds room on the map for the clinics' names. Lengths are in the map's units, in which its text
// is 10.5 high.
import ./lettering { width_of }
import ./rules/parcel { ParcelId }

pub data Area { left: Int, top: Int, right: Int, bottom: Int }

// A clinic's dot, and the name that should go beside it.
pub data Stop { id: ParcelId, name: Text, x: Int, y: Int }

pub type Side = right | left | above | below
pub data Label { id: ParcelId, side: Side, area: Area }

const line_height = 15
const dot_radius = 3
const gap = 6

fn Area.overlaps(self, other: Area) -> Bool {
  @left < other.right and other.left < @right and @top < other.bottom and other.top < @bottom
}

fn Area.is_within(self, frame: Area) -> Bool {
  @left >= frame.left and @top >= frame.top and @right <= frame.right and @bottom <= frame.bottom
}

// The stops choose in turn. One gets no label if each side of it has another label or a dot, or is
// outside the frame.
pub fn place_labels(stops: [Stop], frame: Area, reserved: [Area]) -> List<Label> {
  claim every later in 0..result.size {
    every earlier in 0..later { share_no_point(result[earlier].area, result[later].area) }
  }

  claim every label in result {
    every area in reserved { share_no_point(area, label.area) }
  }

  dots = stops.map(it => around(it, dot_radius))
  var labels = List<Label>()
  for stop in stops {
    // A name that points away from the base doesn't lie on its flight's line.
    sides: [Side; 4] = if stop.x < -1 {
      [:left, :right, :above, :below]
    } else {
      [:right, :left, :above, :below]
    }

    label = sides.map(side => label_on(side, stop)).first_where(it => {
      it.area.is_within(frame)
        and not reserved.any(area => area.overlaps(it.area))
        and not labels.any(other => other.area.overlaps(it.area))
        and not dots.any(dot => dot.overlaps(it.area))
    }) else continue

    labels.push(label)
  }

  labels
}

spec fn share_no_point(first: Area, second: Area) -> Bool {
  max(first.left, second.left) >= min(first.right, second.right)
    or max(first.top, second.top) >= min(first.bottom, second.bottom)
}

fn around(stop: Stop, radius: Int) -> Area {
  Area {
    left: stop.x - radius,
    top: stop.y - radius,
    right: stop.x + radius,
    bottom: stop.y + radius,
  }
}

fn label_on(side: Side, stop: Stop) -> Label {
  width = width_of(stop.name)
  (left, top) = match side {
    :right => (stop.x + gap, stop.y - line_height / 2)
    :left => (stop.x - gap - width, stop.y - line_height / 2)
    :above => (stop.x - width / 2, stop.y - dot_radius - line_height)
    :below => (stop.x - width / 2, stop.y + dot_radius)
  }

  Label {
    id: stop.id,
    side,
    area: Area { left, top, right: left + width, bottom: top + line_height },
  }
}
