// What a timetable has to do about a first crop, for use in claims. It reads only the village and
// the slots, and calls none of the planner's code.
import ./timetable { Slot }
import ./village { Village }

// Once any other crop has been watered, the first crop has no more turns.
pub spec fn goes_first(village: Village, first_crop: Size?, slots: [Slot]) -> Bool {
  slot = slots.last() else return true
  earlier = slots[..slots.size - 1]
  goes_first(village, first_crop, earlier)
    and not (slot.use is :watering(turn)
      and turn.plot == first_crop
      and has_watered_another(village, first_crop, earlier))
}

pub spec fn has_watered_another(village: Village, first_crop: Size?, slots: [Slot]) -> Bool {
  claim if result { first_crop is some(first) and village.is_crop(first) }

  slot = slots.last() else return false
  has_watered_another(village, first_crop, slots[..slots.size - 1])
    or (slot.use is :watering(turn) and comes_after(village, first_crop, turn.plot))
}

// There's a first crop, and this plot is another crop.
pub spec fn comes_after(village: Village, first_crop: Size?, plot: Int) -> Bool {
  first_crop is some(first) and plot != first and village.is_crop(first) and village.is_crop(plot)
}
