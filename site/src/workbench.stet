// The system that's being worked on.
import ./rules/notation

pub var system = notation.known("azure-planet-1-45_rose-moon-3/2-22_jade-moonlet-3-8")
