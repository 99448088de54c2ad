// How far out a reply may be without being marked wrong.
pub fn widest_tolerance(quantity: Quantity) -> Int {
  quantity.second_look?.tolerance else quantity.tolerance
}
