# splitjoin

Switches the bracketed list at a cursor between one line and one item per line. SPEC.md describes it.
