# footprints

Compares two volunteers' building outlines by exact shared area. SPEC.md says what it's for.
