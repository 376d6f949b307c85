import ./orders { Order }
import ./planner
import ./samples { board, cover, date, riding, usual_setup }

test "the document has the runs, the postponed jobs and the paper that's left" {
  papers: List<Paper> = [board(5, 1100)]
  jobs: List<orders.Job> = [
    cover("A", 980, spoilage: 20),
    cover("B", 900, day: 2),
    cover("C", 5500),
  ]
  plan = planner.plan(Order { setup: usual_setup, papers, jobs })

  expect text(plan, papers).words().list().join("")
    == [
      `{"runs":[{"paper":"board","finish":"gloss","due":"2027-03-01","impressions":450,"sheets":500,`,
      `"blank_positions":0,"cost":200.00,"titles":[`,
      `{"title":"A","deadline":"2027-03-01","quantity":980,"spoilage":20,"positions":3,`,
      `"copies":1350,"surplus":350,"own_paper":40.00,"setup_and_waste":62.00,"charge":102.00,`,
      `"cost_alone":150.00},`,
      `{"title":"B","deadline":"2027-03-02","quantity":900,"spoilage":0,"positions":2,`,
      `"copies":900,"surplus":0,"own_paper":36.00,"setup_and_waste":62.00,"charge":98.00,`,
      `"cost_alone":146.00}]}],`,
      `"postponed":[{"title":"C","deadline":"2027-03-01","paper":"board","reason":"exceeds_stock",`,
      `"sheets_alone":1150,"cost_alone":330.00}],`,
      `"papers":[{"name":"board","stock":1100,"used":500,"left":600}],`,
      `"cost":200.00,"cost_alone":296.00}`,
    ].join("")
}

test "a run shows its first day, and a cover its `ready`, if they have one" {
  papers: List<Paper> = [board(5, 1100)]
  jobs: List<orders.Job> = [
    orders.Job { ..cover("A", 1000), ready: date("2027-02-01") },
    cover("B", 900, day: 2),
    orders.Job { ..cover("C", 5500), ready: date("2027-02-20") },
  ]

  written = text(planner.plan(Order { setup: usual_setup, papers, jobs }), papers)
  compact = written.words().list().join("")
  expect compact.contains(`"finish":"gloss","from":"2027-02-01","due":"2027-03-01",`)
  expect compact.contains(`{"title":"A","ready":"2027-02-01","deadline":"2027-03-01",`)
  expect compact.contains(`{"title":"B","deadline":"2027-03-02",`)
  expect compact.contains(`"postponed":[{"title":"C","ready":"2027-02-20","deadline":"2027-03-01",`)
}

test "only a title or a postponed cover that rides along has `rides_along`" {
  papers: List<Paper> = [board(5, 1100)]
  jobs: List<orders.Job> = [
    cover("A", 1000),
    riding(cover("B", 900)),
    cover("C", 5500),
    riding(cover("D", 5500)),
  ]

  written = text(planner.plan(Order { setup: usual_setup, papers, jobs }), papers)
  compact = written.words().list().join("")
  expect compact.contains(`{"title":"B","rides_along":true,"deadline":"2027-03-01","quantity"`)
  expect compact.contains(`{"title":"D","rides_along":true,"deadline":"2027-03-01","paper"`)
  expect compact.count("rides_along") == 2
}
