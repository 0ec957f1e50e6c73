# Newspaper page dummies

`dummy` plans the pages of a newspaper. SPEC.md says what it's for.
