# layouts
A store for many small maps that keeps each distinct key list once. SPEC.md describes it.
