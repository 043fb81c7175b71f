// The state of the interface, and what the potter can do to it. Nothing here knows about keys or
// the screen.
import ./workshop { Workshop }

pub data App { workshop: Workshop }

pub fn App.new() -> App { App { workshop: Workshop.typical() } }
