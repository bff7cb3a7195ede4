// The versions of the saved format. Each one says which optional sections follow a filter's slots
// (layout.stet). A filter takes the version that describes it, so a release from before a section
// existed refuses just the filters that have one.

// The exceptions that a filter has. Unscrambled ones are a list or plain pages (exceptions.stet).
pub type Exceptions = absent | unscrambled | scrambled

// A version's number is its position, counting from 1. Saved filters depend on that, so a new
// version goes at the end.
pub table Version | has_extent: Bool | exceptions: Exceptions {
  v1              | false            | :absent
  v2              | false            | :unscrambled
  v3              | true             | :absent
  v4              | true             | :unscrambled
  v5              | false            | :scrambled
  v6              | true             | :scrambled
}

pub const newest = Version.all[Version.all.size - 1]

pub fn Version.number(self) -> u32 { u32(Int(self) + 1) }

// Returns none for a number that this release doesn't know.
pub fn Version.numbered(number: u32) -> Version? { Version.all.get(Int(number) - 1) }

pub fn Version.with_sections(has_extent: Bool, exceptions: Exceptions) -> Version {
  claim result.has_extent == has_extent, result.exceptions == exceptions
  claim never panics
  claim terminates

  for version in Version.all {
    if version.has_extent == has_extent and version.exceptions == exceptions { return version }
  }

  never
}
