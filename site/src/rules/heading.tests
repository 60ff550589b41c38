// The line at which the table begins, counting from 1, and whether it's a header.
fn top_of(text: Str) -> (Int, Bool)? {
  lines = text.lines()
  top = read(lines, try find(lines))
  (top.from + 1, top.is_header)
}

test "the table begins at the first line that names both stages" {
  above = each(
    "Captured on Friday",
    "1,2,3",
    "a \"stray quote",
    "cpu,only",
    "CPU: Ryzen, GPU: Radeon",
    "# The CPU and GPU timings of level 2",
  )
  table = "cpu,gpu\n5,7\ngpu,cpu".replace(",", each(",", ";", "\t", " "))
  expect top_of("{above}\n\n{table}") == (3, true)
}

test "only the first 50 lines are searched, and blank ones don't count" {
  expect top_of("title\n \n".repeat(49) + "cpu,gpu\n5,7") == (99, true)
  expect top_of("title\n \n".repeat(50) + "cpu,gpu\n5,7") == (1, true)
}

test "failing that, it begins at the first line that doesn't start with #" {
  expect top_of("# build 4411, \"beta\nwhen;sim;draw\n2,5;5;7") == (2, true)
  expect top_of("# note\n".repeat(60) + ",,\n5,7") == (62, false)
  expect top_of(each("", "# note\n\n#5,7", ";;")) is none
}

test "a first line with a number in it is only a header if it names both stages" {
  expect top_of(each("a,b,5", "-1,x", "2,5;x", "NA,7")) == (1, false)
  expect top_of(each("cpu,gpu,5", "a,b", "core 0,core 1")) == (1, true)
}

test "lines outside the table have no say in its separator" {
  others = "a,b,c,d\n".repeat(10)
  header = each("when;sim;draw", "start;cpu;gpu", "start cpu gpu")
  lines = "{others}{header}\n2,5;5;7\n2,52;6;8\n{header}\n{others}".lines()
  expect read(lines, 10).separator == ';'
}

test "a first row that isn't a header names no column" {
  expect not read(["start,5,7"], 0).columns().timed().any(column => column.at is not none)
}
