// A position within a filter's bytes. The format's 32-bit counts keep it within this limit.
pub type Offset = Int where 0 <= it < 1 << 41
