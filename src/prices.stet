// What the search pays for things other than length, in centimeters of cable.

// `cable` is for each piece. `gap` is for each hundredth of an amp between a generator's busiest
// and idlest phases, and `excess_gap` is added for each that's beyond the electrician's limit.
pub data Prices { cable: Int, gap: Int, excess_gap: Int }

// Plans are compared by these. One long cable beats two joined, and an amp of balance is worth 25
// m.
pub const usual = Prices { cable: 500, gap: 25, excess_gap: 2000 }

// At the usual prices, the cables that some equipment needs may all go on shorter runs and better
// balance for the rest. These save pieces instead.
pub const thrifty = Prices { cable: 5000, gap: 0, excess_gap: 5 }

// A round that minds the drop pays one of these for each 0.01% that equipment loses beyond its
// limit. A low one lets a unit stay a little over, which leaves a thick cable for another.
pub const for_drop = [30, 100, 1000, 10_000]
