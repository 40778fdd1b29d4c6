// Making and editing tables.
import tasks
import server/scenarios
import ../main { restart, send, status, with_server }

with scenarios

test "a new table is saved, and a bad one is told why not" {
  with_server(() => {
    expect status("ann", "NEW homes housing region age") == "OK"
    expect status("ann", "NEW flats housing region") == "usage"
    expect status("ann", "NEW Flats housing region age") == "name"
    expect status("ann", "NEW flats farms region age") == "dataset"
    expect status("ann", "NEW flats housing region shift") == "dimension"
    expect status("ann", "NEW flats housing age age") == "same"

    restart()
    expect status("later", "NEW homes housing region age") == "exists"
  })
}

test "a statistician browses the datasets, and sees a table's true counts" {
  with_server(() => {
    expect send("ann", "DATASETS").contains("\n  shift: early day late\nclinics: Patients")
    expect send("ann", "TABLES") == "OK 0"
    expect status("ann", "DRAFT shifts") == "missing"

    created = send("ann", "NEW shifts commuting mode shift")
    expect created == """
      OK 8
      shifts: commuting, mode by shift (needs review)
      mode   early   day  late  Total
      car      426   633   427   1486
      bus       14   289   531    834
      walk      53   315   188    556
      cycle     31   122    66    219
      ferry     21    37    14     72
      Total    545  1396  1226   3167
      """
    expect send("bo", "DRAFT shifts") == created
    expect send("bo", "TABLES") == "OK 1\nshifts  commuting, mode by shift  needs review"
  })
}

test "a statistician picks rows and columns, and merges and splits categories" {
  with_server(() => {
    expect status("ann", "NEW shifts commuting region mode") == "OK"
    expect status("ann", "MERGE shifts car") == "usage"
    expect status("ann", "MERGE other car bus") == "missing"
    expect status("ann", "MERGE shifts walk cycle bus ferry") == "OK"
    expect send("bo", "PICK shifts mode shift") == """
      OK 5
      shifts: commuting, mode by shift (needs review)
      mode                  early   day  late  Total
      car                     426   633   427   1486
      bus+walk+cycle+ferry    119   763   799   1681
      Total                   545  1396  1226   3167
      """
    expect send("ann", "SPLIT shifts bus").contains("\nbus       14   289   531    834\n")
  })
}

test "when two statisticians take one name at once, only one gets it" {
  with_server(() => {
    simulate(only: [], () => {
      replies = tasks.map(["ann", "bo"], name => status(name, "NEW homes housing region age"))
      expect replies.sorted() == ["OK", "exists"]
    })
  })
}
