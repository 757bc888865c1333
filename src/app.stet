// The state of the interface, and what the manager can do to it.
import ./night { Night }

pub type App { pub readonly night: Night, pub selected: Size = 0 }

pub fn App.new(take night: Night) -> App { App { night } }
