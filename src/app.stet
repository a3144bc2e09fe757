// The design on the table. This module knows nothing about the screen.
import ./design { Design }

pub type App { pub readonly design: Frozen<Design> }

pub fn App.new(take opened: Design) -> App { App { design: Frozen.of(opened) } }
