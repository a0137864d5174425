# undotree
An undo history for states of any type that keeps every branch.
