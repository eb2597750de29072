// Decides which of a flock's lots on one holding gives its "here since", in the list and the plan.
import ./stays { Stay }

// The earliest comes first, and of two that came together, one that's surely there. But sheep that
// no report puts there give way to the rest, if any lot is surely there.
pub fn best_first<T: Copy + Equal>(lots: [T], stay_of: fn(T) -> read Stay) -> List<T> {
  claim is_permutation(result, lots)

  has_sure_lot = lots.any(lot => stay_of(lot).doubt is none)
  lots.sorted_by(lot => {
    stay = stay_of(lot)
    gives_way = has_sure_lot and stay.basis is :left_behind | :turned_up
    (gives_way, stay.start, stay.doubt is not none)
  })
}
