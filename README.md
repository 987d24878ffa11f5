# Office Sun Blinds
A UDP server that plays a facade of motorized blinds. SPEC.md says what it's for.
