// What the viewer is showing. This module knows nothing about the screen.
import ./recording { Recording }

pub type App { pub readonly sample_count: Size }

pub fn App.new(session: Recording) -> App { App { sample_count: session.samples.size } }
