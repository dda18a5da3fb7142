// Reads and writes the user's files.
import file_changes { Snapshot }
import io
import ./report
import ./rules { Table }
import ./table_file { Contents }

pub data Failure { message: Text }

pub type SaveState = saved | changed_elsewhere | failed(Text)

// What this run last read from the table's file or wrote there, and how its latest save went.
pub type Store {
  known: Frozen<Snapshot>,
  attempted: Frozen<Snapshot>? = none,  // what a failed save may have written all the same
  pub readonly state: SaveState = :saved,
  pub readonly table: ProofOnly<Table>,  // the table that `state` is about
}

// A file that's missing or empty is an empty table, and is written at the first change.
pub fn open(path: Path) -> (Contents, Store) {
  claim if succeeds { result.1.table == result.0.table }

  // A file that can't be read or understood is never taken for a new table, and then saved over.
  claim if succeeds {
    last file_changes.snapshot(path: path) returned found
      and result.1.known.bytes == found.bytes
      and if found.bytes is some(bytes) and not bytes.is_empty() {
        last table_file.decode(bytes) returned decoded and result.0 == decoded
      }
  }

  known = file_changes.snapshot(path) catch e {
    fail Failure { message: "can't read the table: {e}" }
  }

  contents = match known.bytes {
    some(bytes) if not bytes.is_empty() => table_file.decode(bytes) catch e {
      fail Failure { message: "that file doesn't hold a valid table: {e.message}" }
    }
    else => Contents {}
  }

  store = Store { known: Frozen.of(known), table: proof_only(contents.table) }
  (contents, store)
}

fn state_after(error: io.Error) -> SaveState {
  if error.reason is :changed { :changed_elsewhere } else { :failed("{error}") }
}

spec fn is_own(store: Store, contents: Snapshot) -> Bool {
  contents.bytes == store.known.bytes
    or (store.attempted is some(attempt) and contents.bytes == attempt.bytes)
}

spec fn is_file_of(contents: Snapshot, table: Table) -> Bool {
  contents.bytes is some(written) and written == table_file.encode(table).bytes
}

// Replaces the file in one step, unless someone else has changed it.
pub fn Store.save(edit self, path: Path, table: Table) {
  claim @table == table

  // It counts as saved only once this table has been written to the file.
  claim (@state == :saved) == Snapshot.replace_if_unchanged returned _
  claim before Snapshot.replace_if_unchanged(_, to, written, _) {
    to == path and written == table_file.encode(table).bytes
  }

  // It replaces only what this run last read or wrote.
  claim before Snapshot.replace_if_unchanged(seen, _, _, _) { is_own(old self, seen) }
  claim never uses files except [files.read, Snapshot.replace_if_unchanged]
  claim if @state == :saved {
    is_file_of(@known, table) and @attempted is none
  } else {
    is_own(old self, @known)
  }

  claim if @attempted is some(attempt) { is_file_of(attempt, table) or is_own(old self, attempt) }

  // No other failure can lead to an overwrite.
  claim (@state is :changed_elsewhere)
    == Snapshot.replace_if_unchanged failed io.Error { reason: :changed, .. }

  @table = proof_only(table)
  if @attempted is some(attempt) {
    found = file_changes.snapshot(path) catch e {
      @state = :failed("{e}")
      return
    }

    if found.bytes == attempt.bytes { @known = attempt }
    @attempted = none
  }

  bytes = table_file.encode(table).into_bytes()
  @known.replace_if_unchanged(path, bytes) catch e {
    @state = state_after(e)
    if @state is :failed(_) { @attempted = Frozen.of(Snapshot { bytes }) }
    return
  }

  (@known, @state) = (Frozen.of(Snapshot { bytes }), :saved)
}

// Saves over another's change, which the user must have been told of.
pub fn Store.overwrite(edit self, path: Path, table: Table) {
  proved require @state == :changed_elsewhere
  claim if @state == :saved { @table == table }
  claim never uses files except [files.read, Store.save]

  @known = Frozen.of(file_changes.snapshot(path) catch e {
    @state = state_after(e)
    return
  })

  @save(path, table)
}

// Replaces only an earlier export, so a mistaken name can't destroy the table or another document.
pub fn export(path: Path, document: Str) {
  io.update(path, contents => {
    if contents is some(bytes) and not (bytes.is_empty() or bytes.starts_with(report.banner)) {
      fail Failure { message: "{path.display()} is already there, and isn't an export" }
    }

    copy document.bytes
  }) catch io.Error(e) {
    fail Failure { message: "{e}" }
  }
}
