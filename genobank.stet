// Stores nearly identical DNA sequences as copies from one shared reference.

pub module
