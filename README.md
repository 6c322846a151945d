# Bend stroke tally server

A TCP server that follows each sheet part through its bend program, as SPEC.md describes.
