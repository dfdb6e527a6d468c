type Count = Int where 1 <= it <= 12

test "a window is as full as it can be, and has the row in focus" (
  count: Count,
  size: Count,
  height: Count,
  choice: u16,
) {
  (current, focus) = (Int(choice) % count, Int(choice) / count % size)
  rows = window(count, current, height, at => {
    Block { rows: List.filled_by(size, i => row([span("{at}.{i}")])), focus }
  })

  expect rows.size == min(height, count * size)
  expect rows.any(shown => shown[0].text == "{current}.{focus}")
}
