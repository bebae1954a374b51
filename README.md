# radiomap
Coarsens a robot's obstacle map to fit small radio messages, while keeping doorways open and
unexplored space distinct.
