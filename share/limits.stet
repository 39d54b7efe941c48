// With fewer words than this on the list, the sealed three would be too easy to guess.
pub const fewest_listed_words = 6

// With more than this, a classmate couldn't take the list in.
pub const most_listed_words = 60
