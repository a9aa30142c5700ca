// How many items one reply may list.
pub type PageSize = Int where 1 <= it <= 1_000
pub const usual_size: PageSize = 200
