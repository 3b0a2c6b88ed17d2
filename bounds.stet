// How large Stet lets things be. The package sets no limit of its own, but a proof's numbers and
// lists have none at all, so a claim has to state these wherever it passes one to code.

// The most items that a list can hold.
pub const max_list_size = 1 << 48

// The largest Size, and so the most that any `.size`, position or count can be.
pub const max_size = 1 << 56
