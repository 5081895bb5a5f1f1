# grabmap

Works out where each seabed grab landed, and maps the mean grain size and sorting. SPEC.md has the
brief, and NOTES.md the rules.
