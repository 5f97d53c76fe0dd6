# Old Layers of Cloth Cost

An HTTP service on Postgres that values a cloth merchant's stock in yearly layers, newest used first. SPEC.md describes it.
