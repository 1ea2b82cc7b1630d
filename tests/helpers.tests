// The sample sets, merges and changes that the tests share. Those that the scripts use too are in
// test/support/, and those that look inside the sets are in disjoint.tests.
import disjoint { DisjointSets }
import /test/support/merges { Refused }

pub type Sets = DisjointSets<Text, Int>

const sample_keys: List<Text> = ["a", "b", "c", "d", "e"]

// The first `count` of a to e, with 1, 2, 4, 8 and 16. A sum shows which keys went into it.
pub fn powers_of_two(count: Size) -> Sets {
  var sets = Sets.new()
  for at, key in sample_keys[..count] { sets.add(key, 1 << at) }
  sets
}

// The values of those keys, in order.
pub fn values(sets: Sets) -> List<Int?> {
  sample_keys[..sets.key_count()].map(key => copy sets.value(key))
}

pub fn representatives(sets: Sets, keys: [Str]) -> List<Text> {
  keys.map(key => copy sets.representative(key) else panic("the key was added"))
}

// Gives the key each of these values in turn, which is a run of updates.
pub fn set_each(edit sets: Sets, key: Str, steps: [Int]) {
  for step in steps { sets.update(key, _ => step) }
}

// Unlike Refused, it holds something, so a test can tell that this very failure was passed on.
pub data Mismatch { value: Int }

pub fn refuse_change(value: Int) -> Int { fail Mismatch { value } }

// Each letter is a key, and its own value. Joined values show the order of a merge's arguments.
pub fn letters(names: Str) -> DisjointSets<Text, Text> {
  var sets = DisjointSets<Text, Text>.new()
  for name in names.chars { sets.add("{name}", "{name}") }
  sets
}

pub fn joined(first: Text, second: Text) -> Text { first + second }

pub fn refuse_merge(_first: Text, _second: Text) -> Text { fail Refused {} }

// A value that can't be copied.
pub unique type Ticket { pub number: Int }

pub fn punch(ticket: Ticket) -> Ticket { Ticket { number: ticket.number + 1 } }
