import ./samples { channel_section, is_near, rectangular_section }

fn settled(section: Section, load: Forces) -> Plane? {
  settle(section, load, plane => excess(section.forces(plane), load) < 1e-6)
}

fn excess(a: Forces, b: Forces) -> F64 {
  (a.thrust - b.thrust).abs() + (a.mx - b.mx).abs() + (a.my - b.my).abs()
}

test "a light pull stretches only the bars, by Hooke's law" {
  load = Forces { thrust: -251.3274, mx: 0.0, my: 0.0 }
  plane = settled(rectangular_section(), load) else panic("no balance was found")
  expect is_near(plane.at_centroid, -0.001, 1e-9)
}

test "the strain that caused some forces is found again from them" {
  section = channel_section()
  plane = section.to_plane(vec3(each(-0.0006, 0.0, 0.001), each(-0.0007, 0.0009), 0.0002))
  found = settled(section, section.forces(plane)) else panic("no balance was found")
  expect is_near(found.at_centroid, plane.at_centroid, 1e-9)
  expect is_near((found.slope - plane.slope).length(), 0.0, 1e-11)
}

test "a load that's beyond the section's strength never settles" {
  load = Forces { thrust: each(-700.0, 4000.0), mx: 0.0, my: 0.0 }
  expect settled(rectangular_section(), load) is none
}

test "a section that's held along a load bends until its forces point that way" {
  section = channel_section()
  strain = vec3(each(-0.0006, 0.0, 0.001), each(-0.0007, 0.0009), 0.0002)
  force = force_at(section, strain)
  frame = Frame(section, force.normalize_or_zero())
  start = strain + frame.sides.0.scale(2e-4) - frame.sides.1.scale(3e-4)
  found = relax(section, frame, start, each(1e-5, 0.05)) else panic("no balance was found")
  expect is_near((found.strain - strain).length(), 0.0, 1e-9)
  expect is_near(found.load, force.length(), 1e-4)
}
