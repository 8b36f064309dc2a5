# Reading the Library Shelves

A TCP server that collects a librarian's shelf scans, and the desk's loans and returns. SPEC.md says what it's for.
