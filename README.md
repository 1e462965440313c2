# Repairs That Come Back
A repair board for one housing society, as a JSON service. SPEC.md describes it.
