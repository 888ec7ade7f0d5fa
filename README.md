# Traveling Parameter Bundler

Finds groups of values that a Go package always passes along together, and turns each into a struct.
