// Finds a receipt in a sorted archive with one read from slow storage.

pub module
