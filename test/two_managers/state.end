
113250198 4649 5 3 4339

