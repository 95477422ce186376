// Has a team enter, correct, delete and review random documents. After each request, its status,
// the links, the published report and the forecast have to be the ones that the plain models give.
// Each request names the version that the model has. Other tests send old ones.
import json { Json }
import keys
import random { Rng }
import sim
import server/scenarios { TestClient, anonymous }
import ./amounts { Factor, LineQuantity }
import ./bodies { at_version }
import ./forecast { Forecast }
import ./forecast_model
import ./ledger { Ledger }
import ./model
import ./records {
  BidSheet, Changed, ContractSheet, Decision, Entered, OrderSheet, Paid, PaymentSheet, Priced,
  Proposal, Records, Review, SheetLine,
}
import ./report { Report }
import ./samples { some_amount, some_factor, some_price, some_quantity }
import ./scene { enter, join, with_server }
import ./work { Link, LinkStatus }

with scenarios
with Keys, keys.KeyChecks = scene.test_keys()

type FewSeeds = sim.Seed where it < 8

test "the report and the forecast follow the documents through corrections, deletions and reviews" (
  seed: FewSeeds,
) {
  set_time_limit(5m)
  with_server(() => run(seed, contracts: 6, steps: 115))
}

// ## Random documents
// They only name lines that exist. Every contract has the same codes, so that a statement that
// forgot its contract would mix them.

// So that some change orders can still be deleted.
const never_paid: Str = "sod"

fn is_likely(edit rng: Rng) -> Bool { rng.below(6) > 0 }

fn some_lines(edit rng: Rng, codes: [Str], is_added: Bool) -> List<SheetLine> {
  var lines = codes.map(code => SheetLine {
    code,
    description: if rng.below(15) > 0 { "Work on {code}" } else { "Other work" },
    unit: if rng.below(15) > 0 { "FT" } else { "YD" },
    quantity: some_quantity(edit rng),
    unit_price: if is_added { some_price(edit rng) } else { none },
  })

  rng.shuffle(edit lines)
  if not is_likely(edit rng) { _ = lines.pop() }
  lines
}

fn some_contract(edit rng: Rng, number: Int) -> ContractSheet {
  ContractSheet {
    number: "{number}",
    items: some_lines(edit rng, ["pipe", "rock", "sign"], is_added: false),
  }
}

fn some_prices(edit rng: Rng, lines: [SheetLine]) -> List<Priced> {
  var prices = lines.map(line => Priced { code: line.code, unit_price: some_price(edit rng) })
  if not is_likely(edit rng) { _ = prices.remove(rng.below(prices.size)) }
  prices
}

fn some_bid(edit rng: Rng, now: Records) -> BidSheet {
  bidder = ["Acme", "Acme", "Bolt", "BOLT", "Cole", "Dunn"][rng.below(6)]
  is_winner = (bidder == "Acme") == is_likely(edit rng)
  BidSheet { bidder, is_winner, prices: some_prices(edit rng, now.items) }
}

fn some_order(edit rng: Rng, now: Records) -> OrderSheet {
  number = 1 + rng.below(3)
  codes: List<Str> = match number {
    1 => ["ledge", "fence"]
    2 => ["gate"]
    else => [never_paid]
  }

  // Another order's line may go when this one replaces it, unless a payment names it.
  added = some_lines(edit rng, codes, is_added: true)
  lasting = now.items + added + now.added().filter(line => not now.paid_for(line.code).is_empty())
  changed = Set.of(lasting.map(line => line.code)).keys().filter(_ => rng.below(2) == 0)
  OrderSheet { number, added, changed: changed.map(code => some_change(edit rng, code)) }
}

// Some are a billion, so that every run has forecasts that are out of range.
fn some_change(edit rng: Rng, code: Str) -> Changed {
  quantity: LineQuantity = if rng.below(20) == 0 { 1_000_000_000 } else { some_quantity(edit rng) }
  Changed {
    code,
    quantity_change: if rng.below(3) > 0 { quantity } else { -quantity },
    unit_price: if rng.below(3) == 0 { some_price(edit rng) } else { none },
  }
}

fn some_payment(edit rng: Rng, now: Records) -> PaymentSheet {
  number = 1 + rng.below(3)
  lines = now.lines().filter(line => line.code != never_paid and rng.below(2) == 0).map(line => {
    quantity = some_quantity(edit rng)
    Paid {
      code: line.code,
      quantity: if is_likely(edit rng) { quantity } else { -quantity },
      amount: some_amount(edit rng),
    }
  })

  PaymentSheet { number, is_final: (number == 2) == is_likely(edit rng), lines }
}

// ## The walk

data Person { client: TestClient, is_reviewer: Bool }

// `seen` has each kind of request that succeeded, and of report or forecast that was read.
data Walk {
  rng: Rng,
  team: List<Person>,
  number: Int,
  job: Text,
  now: Records,
  seen: Set<Text> = Set(),
}

// The team works on several contracts in turn, since one soon gets hard to change.
fn run(seed: Int, contracts: Int, steps: Int) {
  team: List<Person> = [
    Person { client: join("ann"), is_reviewer: false },
    Person { client: join("bo"), is_reviewer: false },
    Person { client: join("rita", :reviewer), is_reviewer: true },
    Person { client: join("ravi", :reviewer), is_reviewer: true },
  ]

  var walks = List.filled_by(contracts, number => {
    var rng = random.stream(seed, number)
    sheet = some_contract(edit rng, number)
    job = enter(team[0].client, "/contracts", json.encode(sheet))
    Walk { rng, team, number, job, now: Records { items: sheet.items } }
  })

  for edit walk in walks {
    for _ in 0..steps { walk.step() }
  }

  // No contract was changed by the work on a later one.
  for edit walk in walks {
    walk.expect_links()
    walk.expect_report()
    walk.expect_forecast()
  }

  expect_variety(walks)
}

fn Walk.step(edit self) {
  by = @rng.below(@team.size)
  var next = copy @now
  request = match @rng.below(16) {
    0 => {
      sheet = some_contract(edit @rng, @number)
      next.items = sheet.items
      next.version += 1
      body = at_version(@now.version, json.encode(sheet))
      is_allowed = by == 0 or @team[by].is_reviewer
      Request { kind: "contract", verb: :put, path: "", body, is_allowed }
    }
    1..=3 => @change(by, "bids", edit next.bids, some_bid(edit @rng, @now))
    4..=6 => @change(by, "change-orders", edit next.orders, some_order(edit @rng, @now))
    7..=9 => @change(by, "payments", edit next.payments, some_payment(edit @rng, @now))
    10 => @propose(by, edit next) else return
    11..=12 => @correct_link(by, edit next) else return
    else => @review(by, edit next) else return
  }

  @send(by, request, next)
  @expect_links()
  @expect_report()
  @expect_forecast()
}

table Verb | success: Int {
  post     | 201
  put      | 204
  delete   | 204
  review   | 204
}

// `is_allowed` says whether the sender may, and `is_timely` whether a link is in the right state.
data Request {
  kind: Text,
  verb: Verb,
  path: Text,
  body: Text,
  is_allowed: Bool = true,
  is_timely: Bool = true,
}

// Adds, corrects or deletes one of the documents.
fn Walk.change<T: Json + Copy>(
  edit self,
  by: Int,
  kind: Str,
  edit entered: List<Entered<T>>,
  content: T,
) -> Request {
  from content

  body = json.encode(content)
  if entered.is_empty() or @rng.below(5) < 2 {
    entered.push(Entered { id: 0, by, content })
    return Request { kind, verb: :post, path: "/{kind}", body }
  }

  at = @rng.below(entered.size)
  (path, is_allowed) = ("/{kind}/{entered[at].id}", entered[at].by == by or @team[by].is_reviewer)
  if @rng.below(4) == 0 {
    _ = entered.remove(at)
    return Request { kind, verb: :delete, path, body: "", is_allowed }
  }

  correction = at_version(entered[at].version, body)
  entered[at].content = content
  entered[at].version += 1
  Request { kind, verb: :put, path, body: correction, is_allowed }
}

fn Walk.propose(edit self, by: Int, edit next: Records) -> Request? {
  added = @now.added()
  (line, item) = ((try @rng.choice(added)).code, (try @rng.choice(@now.items)).code)
  factor = some_factor(edit @rng)
  next.links.push(Entered { id: 0, by, content: Link { line, item, factor, status: :pending } })
  Request {
    kind: "links",
    verb: :post,
    path: "/links",
    body: json.encode(Proposal { line, item, factor }),
  }
}

// Only its proposer may correct a link, and only while it's pending.
fn Walk.correct_link(edit self, by: Int, edit next: Records) -> Request? {
  may_be_anothers = not is_likely(edit @rng)
  id = (try @rng.choice(next.links.filter(link => may_be_anothers or link.by == by))).id
  edit link = try next.links.first_where(link => link.id == id)
  link.version += 1
  if @rng.below(3) > 0 { link.content.factor = some_factor(edit @rng) }
  Request {
    kind: "link",
    verb: :put,
    path: "/links/{id}",
    body: bodies.link_correction(link.content.factor, "Corrected"),
    is_allowed: link.by == by,
    is_timely: link.content.status == :pending,
  }
}

fn Walk.review(edit self, by: Int, edit next: Records) -> Request? {
  decision = [Decision.approve, :approve, :reject, :revoke][@rng.below(4)]
  may_be_late = not is_likely(edit @rng)
  choices = next.links.filter(link => may_be_late or link.content.status == decision.before)
  id = (try @rng.choice(choices)).id
  edit link = try next.links.first_where(link => link.id == id)
  is_timely = link.content.status == decision.before
  link.content.status = decision.after
  Request {
    kind: decision.name,
    verb: :review,
    path: "/links/{link.id}/review",
    body: json.encode(Review { decision, version: link.version }),
    is_allowed: @team[by].is_reviewer
      and not (is_timely and decision == :approve and link.by == by),
    is_timely,
  }
}

fn Walk.send(edit self, by: Int, request: Request, take next: Records) {
  expected = if not request.is_allowed {
    403
  } else if request.is_timely and next.may_follow(@now) {
    request.verb.success
  } else {
    409
  }

  (client, path) = (@team[by].client, @job + request.path)
  reply = match request.verb {
    :post | :review => client.post(path, request.body)
    :put => client.put(path, request.body)
    :delete => client.delete(path)
  }

  expect reply.status() == expected
  if expected != request.verb.success { return }

  @seen.add("{request.verb} {request.kind}")
  if request.verb == :post { give_id(edit next, reply.int_at("id")) }
  next.drop_loose_links()
  @now = next
}

// Whatever was just added has had an id of 0.
fn give_id(edit next: Records, id: Int) {
  for edit each in next.bids {
    if each.id == 0 { each.id = id }
  }

  for edit each in next.orders {
    if each.id == 0 { each.id = id }
  }

  for edit each in next.payments {
    if each.id == 0 { each.id = id }
  }

  for edit each in next.links {
    if each.id == 0 { each.id = id }
  }
}

data Listed {
  id: Int,
  version: Int,
  line: Text,
  item: Text,
  factor: Factor,
  status: LinkStatus,
  proposed_by: Int,
}

Listed is Json

// The team's accounts begin at 2.
fn Walk.expect_links(self) {
  reply = @team[0].client.get("/links?contract_id={@job.trim_prefix("/contracts/")}")
  expect json.decode<List<Listed>>(reply.json_at("items")) == @now.links.map(link => {
    Link { line, item, factor, status } = link.content
    Listed {
      id: link.id,
      version: link.version,
      line,
      item,
      factor,
      status,
      proposed_by: link.by + 2,
    }
  })
}

fn Walk.expect_report(edit self) {
  (reply, ledger) = (anonymous().get("{@job}/report"), @now.ledger())
  if not ledger.bids.any(bid => bid.is_winner) {
    expect reply.status() == 409 and reply.text_at("code") == "no_winner"
    return
  }

  var shown = json.decode_strict<Report>(reply.body)
  model.expect_report(shown, ledger)
  @seen.add(if shown.is_final { "final report" } else { "unfinished report" })
  if not shown.is_final {
    shown = @report_if_finished([])
    model.expect_report(shown, Ledger { ..ledger, is_final: true })
  }

  if shown.ranking_changed == true { @seen.add("upset") }
}

fn Walk.expect_forecast(edit self) {
  reply = @team[0].client.get("{@job}/forecast")
  if not @now.bids.any(bid => bid.content.is_winner) {
    expect reply.status() == 409 and reply.text_at("code") == "no_winner"
    return
  }

  at_fault = forecast_model.lines_at_fault(@now)
  if not at_fault.is_empty() {
    expect reply.status() == 409 and at_fault.any(code => reply.text_at("field") == "line {code}")
    @seen.add("refused forecast")
    return
  }

  shown = json.decode_strict<Forecast>(reply.body)
  forecast_model.expect_forecast(shown, @now)
  expect shown.expected == @report_if_finished(forecast_model.last_payment(@now))
  @seen.add(if shown.is_final { "final forecast" } else { "unfinished forecast" })
  @seen.extend(shown.lines.flat_map(line => line.warnings).map(warning => "{warning.name}"))
}

// Most steps leave the job unfinished. So that those reach a ranking and an overrun too, this
// enters the missing payments, reads its report, and removes them again. The first of them has
// `lines`, and the rest are empty.
fn Walk.report_if_finished(self, lines: [Paid]) -> Report {
  (client, entered) = (@team[0].client, @now.payments.map(payment => payment.content))
  numbers = entered.map(payment => payment.number)
  last = entered.first_where(payment => payment.is_final)?.number else (1 + (numbers.max() else 0))

  var added = List<Text>()
  for number in 1..=last {
    if numbers.has(number) { continue }
    paid: List<Paid> = if added.is_empty() { lines } else { [] }
    sheet = PaymentSheet { number, is_final: number == last, lines: paid }
    added.push(enter(client, "{@job}/payments", json.encode(sheet)))
  }

  reply = anonymous().get("{@job}/report")
  for payment in added { expect client.delete(payment).status() == 204 }
  json.decode_strict<Report>(reply.body)
}

// Walks that were mostly refused would pass without showing much.
fn expect_variety(walks: [Walk]) {
  documents = ["bids", "change-orders", "payments"]
  wanted: List<Text> = documents.flat_map(kind => ["post {kind}", "put {kind}", "delete {kind}"])
    + [
      "put contract",
      "post links",
      "put link",
      "review approve",
      "review reject",
      "review revoke",
      "final report",
      "unfinished report",
      "upset",
      "final forecast",
      "unfinished forecast",
      "refused forecast",
      "below_zero",
      "over_authorized",
    ]
  expect wanted.filter(each => not walks.any(walk => walk.seen.has(each))) == []
}
