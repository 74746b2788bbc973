import vectors { vec3 }

const face = [vec3(0.0, 0.0, 0.0), vec3(4.0, 0.0, 2.0), vec3(0.0, 4.0, 4.0)]

expect contour(face, 1.0) == [vec3(2.0, 0.0, 1.0), vec3(0.0, 1.0, 1.0)]
expect below(face, 3.0) == [face[0], face[1], vec3(2.0, 2.0, 3.0), vec3(0.0, 3.0, 3.0)]
expect below(face, 0.0).is_empty() and contour(face, 5.0).is_empty()
