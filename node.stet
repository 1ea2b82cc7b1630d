// One node of a forest. It has a module to itself so that `parent` is the only way for running code
// to follow a link. The claims that bound a lookup count that function's calls, so don't add
// another.

// A root is its own parent. `size` counts the node and all that are below it. A Set holds fewer
// than 2^32 keys, so both numbers fit.
pub type Node { parent_number: u32, pub size: u32 }

// Returns a node that's alone in its tree, given its own number.
pub fn Node.alone(number: u32) -> Node { Node { parent_number: number, size: 1 } }

pub fn Node.parent(self) -> u32 { @parent_number }

// The parent, for proofs alone. It never runs, so it can't hide a link from that count.
// `Forest.follows_link` needs it: that's used in preconditions, where calling `parent` for every
// node would stop the release of a program that says `must not panic` (see groups.stet).
pub spec fn Node.above(self) -> u32 { @parent_number }

pub fn Node.set_parent(edit self, parent: u32) { @parent_number = parent }
