// Tells one screen's runs from another's. Two screens give out the same positions and numbers, and
// have no clock or random numbers to make an id from, so this goes by what the caller passed.

import sha256

// When a run was started, and the SHA-256 digest of its job's name. It can't hold the name itself,
// since callers rely on a Run being a plain value that's copied freely.
pub data Origin { began: MonotonicTime, name: (u64, u64, u64, u64) }

pub fn Origin.new(name: Str, began: MonotonicTime) -> Origin {
  claim result.began == began

  digest = sha256.sha256(name)
  Origin { began, name: (word(digest, 0), word(digest, 1), word(digest, 2), word(digest, 3)) }
}

fn word(digest: [u8; 32], at: Int) -> u64 {
  require 0 <= at < 4

  digest.le64(at * 8) else never
}
