// The merges, and the failure, that the scripts share with each other and with tests/.

pub fn plus(first: Int, second: Int) -> Int { first + second }

pub fn appended(first: List<Int>, second: List<Int>) -> List<Int> { first + second }

// The failure of a merge, a change or an attempt's work that gives up on purpose.
pub data Refused {}
