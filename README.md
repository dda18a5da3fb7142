# ruletable

A full-screen terminal editor for a table of business rules.
