test "pages have every entry of every category's list, in order" {
  sizes: List<Int> = [9000, 1, page_rows - 1, 2 * page_rows + 3, 2]
  pages = list_pages(sizes.map(size => List.filled(size, Entry { place: 0, rank: 1 })))
  expect pages.map(page => page.map(stretch => (stretch.list, stretch.from, stretch.to))) == [
    [(1, 0, 1), (2, 0, page_rows - 1)],
    [(3, 0, page_rows)],
    [(3, page_rows, 2 * page_rows)],
    [(3, 2 * page_rows, 2 * page_rows + 3), (4, 0, 2)],
  ]
}
