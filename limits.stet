// The sizes that the library works within, and how they have to agree.

// How much of the end of the text a pen keeps, and so how far back a suffix looks.
pub const kept_bytes = 32

// A last word with more bytes than this isn't closed up.
pub const longest_closed_word = 30

// A join is forgotten once it's this many bytes back.
pub const join_reach = 32

// A pen has to hold the word that's closed up, and the space before it.
claim longest_closed_word + 1 <= kept_bytes

// Closing up leaves a join before that word, which has to be remembered.
claim longest_closed_word < join_reach

// So does any other join inside the text that a suffix looks at. Each takes one bit of a u32.
claim kept_bytes <= join_reach <= 32

// No text in a running program is longer. The proofs have to be told, since their own texts have no
// limit.
pub const longest_text = Size.max_items()

// A place in the whole text. It's where a pen's text begins plus a size within that, and the range
// is just room for the sum of any two Sizes, so that the sum needs no check.
pub type Place = Int where 0 <= it <= 2 * Size.largest()
