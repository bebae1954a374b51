// Coarsens a robot's obstacle map to fit small radio messages.

pub module
