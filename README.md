# How the Song Travels

Write a whale tune, give each island one way of mishearing it, and get a neon score and a recording
of its journey across the ocean. SPEC.md has the brief.
