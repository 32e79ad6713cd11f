# Where the Lap Went

Shows where one racing lap lost time to another. SPEC.md says what it has to do.
