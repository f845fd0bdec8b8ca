// Delivered luminosity, which is exact, so that a total doesn't depend on the order of its sum.

pub const max_blocks = 10_000  // That's over two days of 20-second blocks.

pub type Luminosity = Decimal(6)
pub type BlockLuminosity = Luminosity where 0 <= it <= 1_000_000

// What each block of a run delivered, starting with block 1.
pub type Delivered = List<BlockLuminosity> where 1 <= it.size <= max_blocks
