# errorbudget

A Stet package that tracks error budgets and burn alerts. SPEC.md says what it's for.
