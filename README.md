# denoise

Removes noise from values on a grid or a graph, and keeps their edges. SPEC.md describes it.
