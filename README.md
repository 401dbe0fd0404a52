# Quakes Cut From Noise

A TCP server that watches ground motion from several stations, and returns only the stretches where
separate sites shook together.
