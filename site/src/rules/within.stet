// A whole number with limits. A saved study is checked against them as it's read, and a number's
// field finds them in its type, so each limit is written just once.
pub type Within<least, most> = Int where least <= it <= most
