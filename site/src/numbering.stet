// Dishes are known by their numbers, which count from 0 in the order that they came. So when one is
// put away, whatever names a dish has to be renumbered.

// A dish's number once the dish `gone` has been put away, or none if it's that dish.
pub fn new_number(dish: Int, gone: Int) -> Int? {
  if dish == gone { return none }
  if dish < gone { dish } else { dish - 1 }
}

test new_number {
  0, 1 => 0
  1, 1 => none
  2, 1 => 1
}
