# Color in the Pan

Spend one summer tracing gold up a branching river. SPEC.md describes the game.
