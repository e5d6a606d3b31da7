// The paper gives its check values as conductivity ratios, on the temperature scale of 1968.
fn salinity_of_ratio(ratio: F64, ipts68: F64, pressure: F64) -> F64 {
  salinity(ratio * 4.2914, ipts68 / 1.00024, pressure)
}

test "salinity matches UNESCO's check values" {
  expect salinity_of_ratio(1.0, 15.0, 0.0).is_near(35.0, 1e-5)
  expect salinity_of_ratio(1.2, 20.0, 2000.0).is_near(37.245628, 1e-5)
  expect salinity_of_ratio(0.65, 5.0, 1500.0).is_near(27.995347, 1e-5)
  expect salinity_of_ratio(1.888091, 40.0, 10000.0).is_near(40.0, 1e-4)
}

test "depth matches UNESCO's check values" {
  expect depth(0.0, surface_gravity(45.0)) == 0.0
  expect depth(10000.0, surface_gravity(30.0)).is_near(9712.653, 1e-3)
  expect depth(500.0, surface_gravity(0.0)).is_near(496.65, 1e-2)
  expect depth(5000.0, surface_gravity(-90.0)).is_near(4889.13, 1e-2)
}
