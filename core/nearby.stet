// A tree of bounding boxes, which says whether any of its extents is near a given one without
// looking at most of them.

import ./extent { Distance, Extent, is_within }
import ./z_order { Position }

const leaf_size = 8

pub type Index { root: Node }
  claim is_well_bounded(@root)

// A branch's extent covers everything below it.
type Node = leaf(List<Extent>) | branch(Extent, Node, Node)

spec fn extents_in(node: Node) -> [Extent] {
  match node {
    :leaf(extents) => extents
    :branch(_, left, right) => extents_in(left) + extents_in(right)
  }
}

spec fn is_well_bounded(node: Node) -> Bool {
  :branch(bounds, left, right) = node else return true
  is_well_bounded(left)
    and is_well_bounded(right)
    and every e in extents_in(node) { extent.covers(bounds, e) }
}

pub spec fn Index.extents(self) -> [Extent] { extents_in(@root) }

pub fn Index.new(take extents: List<Extent>) -> Index {
  claim is_permutation(result.extents(), old extents)

  extents.sort_with((a, b) => z_order.is_before(z_order.position(a), z_order.position(b)))
  Index { root: build(extents, extents.map(e => z_order.position(e))) }
}

// allow(deep-input): Each level cuts at a finer grid line, of under 200, or else halves the list.
fn build(extents: [Extent], positions: [Position]) -> Node {
  require positions.size == extents.size

  claim extents_in(result) == extents and is_well_bounded(result)
  claim terminates

  if extents.size <= leaf_size { return :leaf(copy extents) }

  // Spans of different lengths can share a center.
  cut = z_order.halve(positions) else extents.size / 2
  left = build(extents[..cut], positions[..cut])
  right = build(extents[cut..], positions[cut..])
  :branch(extent.bounds(extents), left, right)
}

pub fn Index.has_near(self, target: Extent, buffer: Distance) -> Bool {
  claim result == any e in @extents() { is_within(target, e, buffer) }

  search(@root, target, buffer)
}

fn search(node: Node, target: Extent, buffer: Distance) -> Bool {
  proved require is_well_bounded(node)

  claim result == any e in extents_in(node) { is_within(target, e, buffer) }

  match node {
    :leaf(extents) => extents.any(e => target.is_near(e, buffer))
    :branch(bounds, left, right) => {
      prove every e in extents_in(node) {
        if is_within(target, e, buffer) { is_within(target, bounds, buffer) }
      } by {
        extent.cover_is_no_farther(target, bounds, e, buffer)
      }

      target.is_near(bounds, buffer)
        and (search(left, target, buffer) or search(right, target, buffer))
    }
  }
}

// Whether `target` starts during the embargo of one of the time spans. It may look at every span
// that `target` overlaps, so it's only sure to be quick once `has_near` has ruled those out.
pub fn Index.has_just_before(self, target: Extent, embargo: Distance) -> Bool {
  claim result == any e in @extents() { extent.follows(target, e, embargo) }

  has_end_between(@root, target.x.low - embargo, target.x.low)
}

fn has_end_between(node: Node, first: i128, last: i128) -> Bool {
  proved require is_well_bounded(node)

  claim result == any e in extents_in(node) { first <= e.x.high <= last }

  match node {
    :leaf(extents) => extents.any(e => first <= e.x.high <= last)
    :branch(bounds, left, right) => first <= bounds.x.high
      and bounds.x.low <= last
      and (has_end_between(left, first, last) or has_end_between(right, first, last))
  }
}
