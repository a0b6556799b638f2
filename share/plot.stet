// The ground of one grave. The server decides by these functions and the page draws by them, so the
// two can't disagree.

// A form shows the message that follows each `where`.
pub type LevelCount = Int where 0 <= it <= 6, "Enter from 0 to 6 coffin levels."
pub type UrnCount = Int where 0 <= it <= 12, "Enter from 0 to 12 urn places."

pub data Capacity { levels: LevelCount, urn_places: UrnCount }

pub data Plot { capacity: Capacity }
