// The names that the two CSV files give.

// A destination's name or a group's, as it's spelt in the file, without the spaces at its ends.
// Names are compared exactly, except by the search and Ctrl-N (see same_name.stet).
pub type Name = Text where not it.is_empty()
