// The proof takes the store's word for what a walk gives, so this tries it on a real table.
type Few = Int where 0 <= it <= 3

test "a row is in force from its revision until the next" (saved: List<(Few, Few)>) {
  var rows: History<Revision> = store.Table()
  for (id, revision) in saved { rows.put((id, revision), revision) }
  for id in 0..=4 {
    for revision in 0..=4 {
      so_far = saved.filter(key => key.0 == id and key.1 <= revision)
      expect find(rows, id, revision) == so_far.map(key => key.1).max()
    }
  }
}
