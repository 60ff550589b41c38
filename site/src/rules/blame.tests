// The frame before ran from 0 to 12, this one is due by 40, and the stages usually take 5 and 7.
fn miss_with(start: Int, cpu: Int, gpu: Int) -> Miss {
  before = Frame { start: 0, cpu: 5, handover: 5, gpu: 7 }
  late = Frame { start, cpu, handover: max(start + cpu, 12), gpu }
  find_miss(before, late, 40, Usual { interval: 20, cpu: 5, gpu: 7 })
}

fn shares(miss: Miss) -> (Int, Int, Int) { (miss.late_start, miss.processor, miss.graphics) }

test "a slow processor misses the deadline that leaves graphics its usual time" {
  miss = miss_with(20, 30, 7)
  expect miss.cpu_deadline == 33 and shares(miss) == (0, 17, 0) and miss.cause() == :processor
}

test "slow graphics misses the tick" {
  miss = miss_with(20, 5, 26)
  expect shares(miss) == (0, 0, 11) and miss.cause() == :graphics
}

test "a slow processor that still met its deadline isn't blamed" {
  expect shares(miss_with(20, 13, 9)) == (0, 0, 2)
}

test "two slow stages share the blame" {
  miss = miss_with(20, 16, 15)
  expect shares(miss) == (0, 3, 8) and miss.overrun() == 11 and miss.cause() == :graphics
}

test "neither stage is blamed for a frame that was started late" {
  miss = miss_with(50, 5, 7)
  expect shares(miss) == (22, 0, 0) and miss.cause() == :late_start
  expect shares(miss_with(50, 9, 8)) == (22, 4, 1)
}

test "a stage that's within a tenth of its usual time isn't blamed for a drifting start" {
  before = Frame { start: 0, cpu: 50, handover: 50, gpu: 70 }
  late = Frame { start: 280, cpu: 52, handover: 332, gpu: 77 }
  miss = find_miss(before, late, 400, Usual { interval: 200, cpu: 50, gpu: 70 })
  expect shares(miss) == (9, 0, 0)
}

test "a stage that can't keep up is blamed, though it took its usual time" {
  before = Frame { start: 0, cpu: 5, handover: 19, gpu: 21 }
  late = Frame { start: 19, cpu: 5, handover: 40, gpu: 21 }
  expect shares(find_miss(before, late, 60, Usual { interval: 21, cpu: 5, gpu: 21 })) == (0, 0, 1)
}
