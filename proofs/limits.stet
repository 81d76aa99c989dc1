// A list in a lemma can be of any length, while one that the code holds can't. So a lemma has to
// require one of these bounds wherever it needs one. They're Stet's own, so any real list fits.

// The most items that a list has room for. Only such a list can be passed to ordinary code.
pub const longest_list = 1 << 48

// The largest Size. A place in a list has to be within this to be used as one.
pub const largest_place = 1 << 56
