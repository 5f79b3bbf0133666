// Aligning takes time and memory in proportion to the product of two sizes. This says how large
// those may be, for each job. The limits in README.md follow from these sizes.

// What it takes to align `piece_size` items of one text with as many of the other. Tests use a
// small one, so that a short text is treated like a book.
pub data Budget { piece_size: Size }

// Texts of up to this many signs each are aligned in one piece, which takes 25 MB.
pub const full_budget = Budget { piece_size: 5_000 }

const windows_per_piece = 5

// With less than this, a window would be empty.
pub const least_piece_size = windows_per_piece

// A side that's no longer than this may face any length, as when pages were skipped.
fn Budget.short_side(self) -> Size { @piece_size / 50 }

// Whether so many items of each text can be aligned at once.
pub fn Budget.allows(self, a: Size, b: Size) -> Bool {
  a * b <= @piece_size * @piece_size or min(a, b) <= @short_side()
}

// What's too long to be aligned at once, and can't be cut, is taken so many signs at a time.
pub fn Budget.window(self) -> Size { @piece_size / windows_per_piece }

// For the words that are searched for a passage between two skips.
pub fn Budget.for_skips(self) -> Budget { Budget { piece_size: @piece_size / 2 } }

// For the signs that are aligned again with their corrections set aside.
pub fn Budget.for_corrections(self) -> Budget {
  Budget { piece_size: max(@piece_size / 5, least_piece_size) }
}

// For the words that are searched for partners.
pub fn Budget.for_partners(self) -> Budget { Budget { piece_size: @piece_size / 10 } }

// For the words that are searched a second time, for partners that a shared word or two has parted.
pub fn Budget.for_parted_partners(self) -> Budget { Budget { piece_size: @piece_size / 100 } }
