// The terms in which claims say how much room a full name has.
import ./style { Extent }

// How wide an element may be. No contents may be wider than `limit`, even with a set width.
pub spec data Room { width: Int, limit: Int? }

// What's left for the element's contents.
pub spec fn Room.inside(self, extent: Extent) -> Int {
  within_padding = extent.nearest(@width) - extent.padding.before - extent.padding.after
  min(within_padding, @limit else within_padding)
}

pub spec fn Room.is_at_most(self, other: Room) -> Bool {
  @width <= other.width and is_as_tight(@limit, other.limit)
}

pub spec fn is_as_tight(limit: Int?, other: Int?) -> Bool {
  most = other else return true
  limit is some(own) and own <= most
}
