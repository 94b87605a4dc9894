// What the search pays for things other than length, in centimeters of cable.

// `cable` is for each piece. `gap` is for each hundredth of an amp between a generator's busiest
// and idlest phases, and `excess_gap` is added for each that's beyond the electrician's limit.
// `excess_drop` is for each 0.01% that equipment loses beyond its limit. Without it, the search
// takes no notice of the drop.
pub data Prices { cable: Int, gap: Int, excess_gap: Int, excess_drop: Int? = none }

// Plans are compared by these. One long cable beats two joined, and an amp of balance is worth 25
// m.
pub const usual = Prices { cable: 500, gap: 25, excess_gap: 2000 }

// At the usual prices, the cables that some equipment needs may all go on shorter runs and better
// balance for the rest. These save pieces instead.
pub const thrifty = Prices { cable: 5000, gap: 0, excess_gap: 5 }

// The prices for `excess_drop`. A low one lets a unit stay a little over its limit, which leaves a
// thick cable for another.
pub const excess_drops = [30, 100, 1000, 10_000]
