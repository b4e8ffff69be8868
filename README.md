# dissolve

An optimizer that replaces short-lived records with plain variables. SPEC.md describes it.
