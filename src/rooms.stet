// The terms in which claims say how much room a full name has.
import ./style { Extent }

// How wide an element may be. No contents may be wider than `limit`, even with a set width. What's
// anchored in it has `anchored_limit` in place of that.
pub spec data Room { width: Int, limit: Int?, anchored_limit: Int? = none }

// What's left for the element's contents.
pub spec fn Room.inside(self, extent: Extent) -> Int {
  within_padding = extent.nearest(@width) - extent.padding.before - extent.padding.after
  min(within_padding, @limit else within_padding)
}

pub spec fn Room.is_at_most(self, other: Room) -> Bool {
  @width <= other.width
    and is_as_tight(@limit, other.limit)
    and is_as_tight(@anchored_limit, other.anchored_limit)
}

pub spec fn is_as_tight(limit: Int?, other: Int?) -> Bool {
  most = other else return true
  limit is some(own) and own <= most
}
