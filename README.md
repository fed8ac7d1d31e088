# Knot Crossing Form
A full-screen terminal form for entering a knot diagram, crossing by crossing.
