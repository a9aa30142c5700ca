// How many items one reply may list.
pub type PageSize = Int where 1 <= it <= 1_000
pub const usual_size: PageSize = 200

// Cuts a list down to one page. If that leaves any out, it returns the `after` that asks for the
// next page, which is the id of this one's last item.
pub fn cut<T>(edit items: List<T>, size: PageSize, id_of: fn(T) -> Int) -> Int? {
  if items.size <= size { return none }
  items.truncate(size)
  id_of(items[size - 1])
}
