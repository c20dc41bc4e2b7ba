import ./shapes { picking, rectangle, scenario, section }

test "only picked sections get rows" {
  sections = picking(List.filled_by(3, i => section(F64(i), rectangle(10.0, 0.0))), 1, 2)
  stations = Cells.new(3, (edit out, i) => out.extend("{i},"))
  stages = List.filled_by(3, i => Stage { depth: 1000 * i, is_flagged: i != 1 })
  var page = List<u8>()
  add_rows(edit page, sections, stations, scenario(5.0, 2.0), stages)
  expect page.utf8_lossy() == "5,2,0.03,1,0.001,0,5,0,no\n"
}
