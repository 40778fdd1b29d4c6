// Which counts are small enough to identify someone.

pub const smallest_safe_count = 5

// A zero identifies nobody, and is always shown. So everyone knows that a hidden cell isn't zero.
pub fn is_small(count: Int) -> Bool { 0 < count < smallest_safe_count }
