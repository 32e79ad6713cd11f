// What the viewer is showing. This module knows nothing about the screen.
import ./laps
import ./recording { Recording }

pub type App { pub readonly lap_count: Size }

pub fn App.new(session: Recording) -> App { App { lap_count: laps.split(session).size } }
