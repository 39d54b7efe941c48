// With fewer words than this on the list, the sealed three would be too easy to guess.
pub const fewest_listed_words = 6

// With more than this, a classmate couldn't take the list in.
pub const most_listed_words = 60

// The wall has every silent thread, a thread's screen has every comment, and the server holds them
// all in memory. These are far above what a class needs, and keep one person from flooding those.
pub const most_silent_threads = 30
pub const most_comments_in_thread = 200
pub const most_comments_in_day = 1_000

pub const fewest_on_roll = 2
pub const most_on_roll = 60
