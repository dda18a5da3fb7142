// The state of the editor, and what the user can do to it. This module knows nothing of the screen.
import ./rules { Table }

pub type App { pub readonly table: Table }

pub fn App.new(take table: Table) -> App { App { table } }
