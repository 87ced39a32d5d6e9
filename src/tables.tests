import ./scenes { Setup, aunt, granddaughters, grandmother, middle, still }

const setup = Setup { interval: 10.0 }

// Cell 2 is found again a long way off, and then goes back to its place.
fn family() -> Analysis {
  life = middle("b", 10, 19) + still("f", 21, 21, 43, 56, 100) + still("f", 22, 22, 43, 53, 100)
  setup.analyze([grandmother, life + middle("f", 23, 29), aunt, granddaughters])
}

test "the cells, times and doubts of a family" {
  expect cells(family()) == """
    cell,mother,daughters,tracks,first_frame,last_frame,origin,fate,why_no_time
    1,,2 3,a,0,9,at_start,divided,no_birth
    2,1,4 5,b > f,10,29,born,divided,
    3,1,,c,10,40,born,at_end,no_division
    4,2,,d,30,40,born,at_end,no_division
    5,2,,e,30,40,born,at_end,no_division

    """
  expect times(family())
    == "cell,born,divided,time,at_least,at_most,fit,doubts\n2,100,300,200,190,210,no,1\n"
  expect doubts(family()) == """
    doubt,kind,from_frame,to_frame,x,y,from_tracks,to_tracks,cells,reasons
    1,join,19,21,43,56,b,f,2,it moved a long way

    """
}

test "each sighting has its cell, a clump has none, and a name can't run as a formula" {
  rows: List<Text> = [
    "0,a,44,50,100\n0,=b,56,50,100\n1,c,50,50,200\n2,a,44,50,100\n2,d,56.5,50,100\n",
  ]
  expect sightings(setup.analyze(rows)) == """
    cell,frame,time,track,x,y,area
    1,0,0,a,44,50,100
    1,2,20,a,44,50,100
    "2","0","0","'=b","56","50","100"
    2,2,20,d,56.5,50,100
    ,1,10,c,50,50,200

    """
}

test "each time refers to the doubt about its own cell" {
  clock = List.filled_by(40, frame => if frame < 15 { frame } else { frame + 500 })
  expect times(Setup { clock, max_step: 6.0 }.analyze([scenes.three_families])) == """
    cell,born,divided,time,at_least,at_most,fit,doubts
    4,10,520,510,509,511,no,1
    6,10,530,520,519,521,no,2
    8,10,535,525,524,526,no,3

    """
}

test "the checklist has the doubts that bear on a time, under their own numbers" {
  expect checklist(Setup { max_step: 6.0 }.analyze([scenes.touching_sisters])) == """
    doubt,kind,from_frame,to_frame,x,y,from_tracks,to_tracks,cells,reasons,was,verdict
    "2","division","5","6","94","100","m","d + e","1 3 4","the mother may be several cells","",""
    "3","parting","13","14","101","94","p","q + r","3 4","the two cells may be mixed up","e + d",""

    """
}

test "the checklist doesn't say who was who if a cell couldn't be followed out" {
  seen_with_r = still("d", 30, 30, 170, 170, 100)
  rows = checklist(Setup { max_step: 6.0 }.analyze([scenes.touching_sisters, seen_with_r])).lines()
  expect rows.size == 3 and rows[2].contains("parting") and rows[2].ends_with(`mixed up","",""`)
}

test "the checklist leaves out a doubt that's only about a pause" {
  clock = List.filled_by(41, frame => if frame < 15 { frame } else { frame + 500 })
  life = middle("b", 10, 29)
  found = Setup { clock }.analyze([grandmother, life, aunt, granddaughters])
  expect times(found).ends_with("no,1\n") and checklist(found).lines().size == 1

  moved = middle("b", 10, 14) + still("f", 15, 15, 43, 55, 100) + middle("f", 16, 29)
  both = Setup { clock }.analyze([grandmother, moved, aunt, granddaughters])
  expect checklist(both).contains("a long way; the film paused")
}
