# The matcher uses only Python's standard library.
