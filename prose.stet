// Finished prose.

// The smoother adds to the end of this. Let it grow, or show it and clear it as you go.
pub data Prose { text: Text = "" }

pub fn Prose.clear(edit self) { @text.clear() }
