import ./examples { crowded_morning, pair }
import ./trials { urgent_losses }

test "the setbacks are those that playing every choice through would find" {
  seed = each(0..60)
  (base, plan) = crowded_morning(u32(seed))
  changed = plan.filling(seed % 7, pair(9, 1 + seed % 3, 1 + seed % 4))
  expect setbacks(base, plan, changed).map(it => (it.parcel, it.was, it.now))
    == urgent_losses(base, plan, changed)
}
