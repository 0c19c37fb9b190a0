fn value_of(dialect: Dialect, kind: Kind, field: Field) -> (Measurement, Int)? {
  (measurement, unit) = try meaning(dialect, kind)
  (measurement, unit.convert(field))
}

test "levels become meters" {
  expect value_of(each(:laos, :thailand, :cambodia), :level, 845) == (:level, 8450)
  expect value_of(:vietnam, :level, 845) == (:level, 3450)
  expect value_of(:vietnam, :level, 480) == (:level, -200)
  expect value_of(:myanmar, :level, 1000) == (:level, 3048)
  expect value_of(:myanmar, :level, 2772) == (:level, 8449)
}

test "discharges become cubic meters a second, and are negative upstream" {
  expect value_of(each(:laos, :thailand), :discharge, 3120) == (:discharge, 3_120_000)
  expect value_of(each(:cambodia, :vietnam), :discharge, 3120) == (:discharge, 31_200_000)
  expect value_of(:laos, :flood_discharge, 3120) == (:discharge, 31_200_000)
  expect value_of(each(:cambodia, :vietnam), :reverse_discharge, 812) == (:discharge, -8_120_000)
  expect value_of(:myanmar, :discharge, 1000) == (:discharge, 2_831_685)
}

test "temperatures become Celsius" {
  expect value_of(:laos, :water_temperature, 254) == (:water_temperature, 25_400)
  expect value_of(:thailand, :air_temperature, 312) == (:air_temperature, 31_200)
  expect value_of(:myanmar, :water_temperature, 770) == (:water_temperature, 25_000)
  expect value_of(:myanmar, :air_temperature, 300) == (:air_temperature, -1111)
}

test "rain and evaporation become millimeters" {
  expect value_of(each(:laos, :thailand, :vietnam), :rain, 125) == (:rain, 12_500)
  expect value_of(:cambodia, :rain, 125) == (:rain, 125_000)
  expect value_of(:myanmar, :rain, 100) == (:rain, 25_400)
  expect value_of(:cambodia, :evaporation, 42) == (:evaporation, 4200)
}

test "a sign has no value" {
  expect meaning(each(Dialect.all), each(:section_sign, :flow_sign)) is none
}

test "no two fields become the same value" {
  unit = each(Unit.all)
  for field in 0..9999 { expect unit.convert(field) != unit.convert(field + 1) }
}
