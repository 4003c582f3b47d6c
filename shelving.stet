// When a stack of frontiers or windows shelves its top. Only the speed depends on this.

// Fewer items than this are quicker to copy.
pub const min_shelf_size = 64

// `working` of the items are at levels that boosters work at, and every site goes through those,
// shelved or not. In fine units that's most of them, however many there are.
pub fn is_worth_shelving(size: Size, working: Size) -> Bool { size >= min_shelf_size + 3 * working }
