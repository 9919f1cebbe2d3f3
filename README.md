# Exhibition hall overhead crane

A simulated bridge crane that's driven over TCP. SPEC.md says what it's for.
