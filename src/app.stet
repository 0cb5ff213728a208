// The state of the interface, and what the user can do to it. It knows nothing about the screen.
import ./library { Library }

// The state is copied for each key, so what's large is shared.
pub data App { library: Frozen<Library>, selected: Size = 0 }
