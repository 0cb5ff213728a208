// The state of the interface, and what the user can do to it. It knows nothing about the screen.
import ./bibtex { Record }

// The state is copied for each key, so what's large is shared.
pub data App { records: Frozen<List<Record>>, selected: Size = 0 }
