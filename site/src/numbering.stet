// Dishes are known by their numbers, which count from 0 in the order that they came. So when one is
// put away, whatever names a dish has to be renumbered.

// A dish's number once the dish `gone`, if any, has been put away. It's none for that dish itself.
pub fn new_number(dish: Int, gone: Int?) -> Int? {
  if dish == gone { return none }
  if gone is some(gap) and dish > gap { dish - 1 } else { dish }
}

test new_number {
  0, 1    => 0
  1, 1    => none
  2, 1    => 1
  2, none => 2
}
