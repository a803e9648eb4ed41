# Hidden Pecking Order

A Stet package that assigns levels to the nodes of a directed graph, so that edges pointing the wrong way are penalized least. SPEC.md describes it.
