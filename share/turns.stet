// The numbers in the brief, which both the server and the page go by.
pub const chair_count = 4

// Someone has had their turn after this many posts, or after this long in a chair.
pub const posts_per_turn = 2
pub const turn_length = 24h

pub type Chair = Int where 1 <= it <= chair_count
