# chainbus
A daisy-chain bus for the hydrophone modules in a towed cable. SPEC.md describes it.
