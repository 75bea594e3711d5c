// Loads layered config files from one root folder, and remembers where each value came from.

pub module
