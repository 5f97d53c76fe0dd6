// The quantities in the books, with the ranges that the service accepts.

pub type Year = Int where 1800 <= it <= 9999
