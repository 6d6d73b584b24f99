// The terms in which claims say how much room a full name has.
import ./style { Extent }

// How wide an element may be. The two limits apply anywhere in a child of a row that's too narrow,
// if that child crosses an edge. They hold even where a set width would give more.
pub spec data Room {
  width: Int,
  // For contents that are lined up: how much of the space within that child's padding isn't cut
  // off.
  contents_limit: Int? = none,
  // For what's anchored, which ignores that padding: how much of the whole child isn't cut off.
  // Inside an anchored element, this becomes the contents limit too.
  anchored_limit: Int? = none,
}

// What's left for the element's contents.
pub spec fn Room.inside(self, extent: Extent) -> Int {
  within_padding = extent.nearest(@width) - extent.padding.before - extent.padding.after
  min(within_padding, @contents_limit else within_padding)
}

pub spec fn Room.is_at_most(self, other: Room) -> Bool {
  @width <= other.width
    and is_as_tight(@contents_limit, other.contents_limit)
    and is_as_tight(@anchored_limit, other.anchored_limit)
}

pub spec fn is_as_tight(limit: Int?, other: Int?) -> Bool {
  most = other else return true
  limit is some(own) and own <= most
}
