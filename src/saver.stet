// Saves the table as it's edited, and offers the user a way on when a save fails: S tries again,
// and O overwrites another's change once there has been time to read the warning of it.
import extra/term_ui as ui
import ./files { Store }
import ./rules { Table }

// How long the warning of another's change has to show before that can be overwritten.
const time_to_read = 1s

// The warning is timed in steps of this size.
const warning_step = 50ms

pub type Saver {
  path: Path,
  pub readonly store: Store,
  warned_for: Duration = 0s,  // how long the warning has shown since the latest save
  idle_since: MonotonicTime,  // when the program last began to wait for a key
}

pub fn Saver.new(take path: Path, take store: Store) -> Saver {
  Saver { path, store, idle_since: Clock.monotonic() }
}

pub fn Saver.is_saved(self) -> Bool { @store.state == :saved }

pub fn Saver.warning(self) -> Text {
  claim result.is_empty() == (@store.state == :saved)

  match @store.state {
    :saved => ""
    :changed_elsewhere => "Not saved: another program changed the file. Press O to overwrite it."
    :failed(reason) => "Not saved: {reason}. Press S to try again."
  }
}

pub fn Saver.save(edit self, table: Table) {
  claim @store.table == table

  // Each save starts the wait for an overwrite again.
  claim not @may_overwrite()

  @store.save(@path, table)
  @warned_for = 0s
}

fn Saver.may_overwrite(self) -> Bool {
  @store.state == :changed_elsewhere and @warned_for >= time_to_read
}

fn Saver.overwrite(edit self, table: Table) {
  proved require @may_overwrite()
  claim not @may_overwrite()

  @store.overwrite(@path, table)
  @warned_for = 0s
}

pub fn Saver.handle_keys(edit self, table: Table) {
  if not @is_saved() and ui.is_pressed(:char('S')) { @save(table) }
  if @may_overwrite() and ui.is_pressed(:char('O')) { @overwrite(table) }
}

// Call this when the work on a key is done, and `stop_idling` before any work on the next.
pub fn Saver.start_idling(edit self) { @idle_since = Clock.monotonic() }

// A key doesn't say when it was pressed, and may have waited behind slow work. So only time that's
// spent waiting for keys counts, which can't pass while an O is queued. A step that's late, as
// after Ctrl-Z, counts no more than any other.
pub fn Saver.stop_idling(edit self, is_warning_covered: Bool) {
  if @store.state != :changed_elsewhere or @may_overwrite() or is_warning_covered { return }
  if ui.every("warning", warning_step) {
    @warned_for += min(Clock.monotonic() - @idle_since, warning_step)
  }
}
