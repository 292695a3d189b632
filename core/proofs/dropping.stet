// What the steps leave waiting, when some of them drop notifications.

part of turn

// Whether none of these items, which were waiting at the start, is dropped.
pub spec fn Turn.spares(self, items: [Item]) -> Bool {
  every item in items { @drop(0, item.notification()) is none }
}
