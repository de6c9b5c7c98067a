test "an awkward entry is noticed at every edge of a model that's too small to share" {
  set_time_limit(120s)
  size = 2 * piece_size + 61
  blocks = layouts(size)[each(0..3)]
  trouble = each(Trouble.all)
  for at in edges_of(size, blocks) { expect Case { size, blocks, at, trouble }.check() succeeds }
}
