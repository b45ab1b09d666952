// The choice that the officer is pointing at, which the map and the strips preview.
import ./console
import ./rules/day { Orders }

// The position of the choice that has the pointer or the focus.
var pointed_at: Int? = none

// Nothing stays pointed at once its row has gone, or the next choice there would be previewed.
tested claim if @pointed_at is some(index) { index < console.listed.size }

pub live orders: Orders? = console.listed.get(try @pointed_at)?.orders

pub fn point_at(index: Int) { @pointed_at = index }

pub fn clear() { @pointed_at = none }

// A row that's removed hears neither the focus nor the pointer leave it.
task forget_removed_row {
  restart on console.listed.size

  if @orders is none { clear() }
}
