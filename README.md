# Corrected Pages and Printing Plates

An HTTP service that lays a bilingual book out on folded printing sheets. SPEC.md describes it.
