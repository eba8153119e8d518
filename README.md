# sharpen

A Stet package that gets more precision from each run of a simulation. SPEC.md describes it.
