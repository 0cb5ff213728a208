// The state of the interface, and what the user can do to it. It knows nothing about the screen.
import ./entry { Entry }

// The state is copied for each key, so what's large is shared.
pub data App { entries: Frozen<List<Entry>>, selected: Size = 0 }
