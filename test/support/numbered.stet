// Sets whose keys are numbered from 0, for the scripts and tests that need many keys.
import disjoint { DisjointSets }

pub type NumberedSets = DisjointSets<Int, Int>

// Adds the next `count` keys, each with the value 1.
pub fn add_keys(edit sets: NumberedSets, count: Int) {
  for _ in 0..count { sets.add(sets.key_count(), 1) }
}
