# Prints a long order, which is always the same for the same settings, as in
#
#     awk -f orders.awk kind=reprints covers=500 stock_percent=100
#
# Each kind is a function below, whose comment gives its settings. A setup costs 180.00, and every
# paper has 8 positions and costs 215.00 for a thousand sheets.

BEGIN {
  for (i = 1; i < ARGC; i++) {
    split(ARGV[i], pair, "=")
    given[pair[1]] = pair[2]
  }

  seed = 1
  spoiled = 250
  kind = setting("kind")
  print "{\"jobs\": ["
  if (kind == "undated") undated()
  else if (kind == "large_first") large_first()
  else if (kind == "dated") dated()
  else if (kind == "reprints") reprints()
  else if (kind == "one_day_each") one_day_each()
  else refuse("there's no kind of order called " kind)
  print "], \"setup\": {\"cost\": 180, \"sheets\": " spoiled "}}"

  for (name in given) if (!(name in used)) refuse("this kind of order has no setting " name)
}

# 10,000 covers with no first days. There are `per_finish` to a finish, on some `papers` that have
# this `stock` between them. Printing everything takes 7 to 8 million sheets.
function undated(    per_finish, papers, i, finish, quantity) {
  per_finish = setting("per_finish")
  papers = setting("papers")
  for (i = 0; i < 10000; i++) {
    finish = int(i / per_finish)
    quantity = 500 + below(9501)
    job(i, "p" finish % papers, "f" finish, quantity, "", march(1 + below(28)))
  }

  numbered_papers(papers, setting("stock") / papers)
}

# 500 covers, with `per_finish` to a finish. The stock would hold them all if none of it were wasted,
# but it runs out among the first, of which this many are `large`, with up to `most_copies`. So each
# of the small ones that follow takes a search.
function large_first(    per_finish, large, most, i, quantity) {
  per_finish = setting("per_finish")
  large = setting("large")
  most = setting("most_copies")
  for (i = 0; i < 500; i++) {
    quantity = i < large ? 500 + below(most - 499) : 10 + below(190)
    job(i, "p", "f" int(i / per_finish), quantity, "", march(i < large ? 1 : 2))
  }

  one_paper("p", copies / 8 + 1 + 63 * spoiled)
}

# Some `covers` that are due over a year, on some `papers` with some `finishes` each. The artwork is
# ready from `least_days` to `most_days` before. The stock is `stock_percent` of what they'd take with
# no waste. If `large` is given, that many large covers come first and all the others are small.
function dated(    covers, papers, finishes, least, most, large, i, quantity, finish, due, ready) {
  covers = setting("covers")
  papers = setting("papers")
  finishes = setting("finishes")
  least = setting("least_days")
  most = setting("most_days")
  large = "large" in given ? setting("large") : 0
  for (i = 0; i < covers; i++) {
    quantity = !large ? 500 + below(9501) : i < large ? 500 + below(1000000) : 10 + below(190)
    finish = below(finishes)
    due = int(i * 365 / covers)
    ready = due - least - below(most - least + 1)
    job(i, "p" i % papers, "f" finish, quantity, date(ready), date(due))
  }

  numbered_papers(papers, share_of_least_stock(covers) / papers + spoiled)
}

# Of these `covers`, one in eight is a new title with a day of its own. The rest are reprints that
# can wait for any of those days. The stock is `stock_percent` of what they'd take with no waste.
function reprints(    covers, i, quantity) {
  covers = setting("covers")
  for (i = 0; i < covers; i++) {
    quantity = 200 + below(1301)
    if (i < covers / 8) job(i, "p", "gloss", quantity, date(i), date(i))
    else job(i, "p", "gloss", quantity, "", date(int(covers / 8)))
  }

  one_paper("p", share_of_least_stock(covers))
}

# 100,000 covers in some `finishes`, with ample stock. Each may only be printed on one of these
# `days`, from 2027-03-01 on. A setup takes these `spoiled` sheets.
function one_day_each(    finishes, days, lengths, month, day, n, dates, i) {
  finishes = setting("finishes")
  days = setting("days")
  spoiled = setting("spoiled")
  split("31 30 31 30 31 31 30 31 30 31 31 29", lengths)
  for (month = 0; month < 12; month++) {
    for (day = 1; day <= lengths[month + 1]; day++) {
      dates[n++] = sprintf("%d-%02d-%02d", 2027 + (month > 9), 1 + (month + 2) % 12, day)
    }
  }

  for (i = 0; i < 100000; i++) {
    job(i, "Silk", "f" i % finishes, 500 + 37 * i % 9500, dates[i % days], dates[i % days])
  }

  one_paper("Silk", 10000000000)
}

function setting(name) {
  if (!(name in given)) refuse("the setting " name " is missing")
  used[name] = 1
  return name == "kind" ? given[name] : given[name] + 0
}

function refuse(problem) {
  print "orders.awk: " problem > "/dev/stderr"
  exit 1
}

function below(n) { seed = seed * 16807 % 2147483647; return seed % n }

function march(day) { return sprintf("2027-03-%02d", day) }

# The day that's this many after 2027-01-01, or up to a year before. Every month is taken to have 28.
function date(n) {
  n += 336
  return sprintf("%d-%02d-%02d", 2026 + n / 336, 1 + n % 336 / 28, 1 + n % 28)
}

# Prints a job, and adds its quantity to `copies`. An empty `ready` is left out.
function job(number, paper, finish, quantity, ready, deadline) {
  copies += quantity
  printf "%s{\"title\": \"t%d\", \"paper\": \"%s\", ", (number ? "," : ""), number, paper
  printf "\"finish\": \"%s\", \"quantity\": %d, ", finish, quantity
  if (ready != "") printf "\"ready\": \"%s\", ", ready
  printf "\"deadline\": \"%s\"}\n", deadline
}

function share_of_least_stock(covers) {
  return (copies + covers * spoiled) / 8 * setting("stock_percent") / 100
}

# Either of the next two ends the list of jobs, and lists the papers.
function one_paper(name, stock) { print "], \"papers\": [" paper_entry(name, stock) }

function numbered_papers(count, stock,    i) {
  one_paper("p0", stock)
  for (i = 1; i < count; i++) print "," paper_entry("p" i, stock)
}

function paper_entry(name, stock) {
  return sprintf("{\"name\": \"%s\", \"positions\": 8, \"stock\": %.0f, \"price_per_1000\": 215}",
    name, int(stock))
}
