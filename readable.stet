// Tidies an edit script for people to read.

pub module

part script
