// Derives a connector's pin map from a record type, and checks a harness against it.

pub module

part pin_map

must be proved
