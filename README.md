# labels

Short, distinct labels for paths and other names that have several parts. SPEC.md describes it.
