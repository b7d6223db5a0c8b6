
// The types of these keys are left to the library's own callers.
pub fn order_by<Item, Key: Ordered + Copy>(items: [Item], key: fn(Item) -> Key) -> allot.Order {
  allot.order_by(items, key)
}
