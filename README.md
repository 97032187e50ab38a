# The Salvage Yard

A terminal game about running a car salvage yard. SPEC.md describes it.
