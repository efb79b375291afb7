// The form's rows, and below them a foot that can be pinned to the bottom of the window.
import browser

pub view RowsWithFoot(first_row: view(), other_rows: view(), foot: view(), should_pin: Bool) {
  // Submit with no answers above it would make the form look complete. So until the first row is
  // clear of the foot, that stays out of sight at the form's end.
  var has_room_for_foot = false

  // The margin makes a mark that has been scrolled off the top of the window count as reached.
  fn watch_room(mark: HTMLElement) {
    observer = IntersectionObserver(
      entries => for entry in entries { @has_room_for_foot = entry.is_intersecting },
      root_margin: "100000px 0px 0px",
    )
    observer.observe(mark)
  }

  first_row()
  <div class="room-for-foot" on.mount={watch_room(element)}></div>
  other_rows()
  <div class="foot" class.pinned={should_pin and @has_room_for_foot}>foot()</div>
}
