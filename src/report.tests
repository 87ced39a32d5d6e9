import ./scenes { analysis_of, aunt, granddaughters, grandmother, middle }

test "a family is drawn as a tree" {
  rows = [grandmother, middle("b", 10, 19), middle("f", 22, 29), aunt, granddaughters]
  expect trees(analysis_of(rows)) == """
    Family trees
    cell 1: frames 0-9, track a, there at the start, divided
    ├─ cell 2: frames 10-29, track b > f, born, divided
    │  ├─ cell 4: frames 30-40, track d, born, there at the end
    │  └─ cell 5: frames 30-40, track e, born, there at the end
    └─ cell 3: frames 10-40, track c, born, there at the end

    """
}
