// A plain model of one contract's documents as they stand, and of which changes to them are
// allowed. It's written from NOTES.md, and knows nothing about SQL.
import json { Json }
import ./amounts { Factor, LineQuantity, PaidAmount, QuantityChange, UnitPrice }
import ./ledger { Ledger }
import ./model
import ./pricing { Bid }
import ./work { Line, Link, LinkStatus }

// ## What's sent

pub data SheetLine {
  code: Text,
  description: Text,
  unit: Text,
  quantity: LineQuantity,
  unit_price: UnitPrice?,
}

pub data ContractSheet {
  agency: Text = "Shelbyville",
  number: Text,
  title: Text = "Oak Street",
  items: List<SheetLine>,
}

pub ContractSheet is Json

pub data Priced { code: Text, unit_price: UnitPrice }
pub data BidSheet { bidder: Text, is_winner: Bool, prices: List<Priced> }
pub BidSheet is Json

pub data Changed { code: Text, quantity_change: QuantityChange, unit_price: UnitPrice? }

pub data OrderSheet {
  number: Int,
  date: Text = "2027-04-01",
  reason: Text = "Rain",
  added: List<SheetLine>,
  changed: List<Changed>,
}

pub OrderSheet is Json

pub data Paid { code: Text, quantity: QuantityChange, amount: PaidAmount }
pub data PaymentSheet { number: Int, date: Text = "2027-05-01", is_final: Bool, lines: List<Paid> }
pub PaymentSheet is Json

pub data Proposal { line: Text, item: Text, factor: Factor, reason: Text = "Renamed" }
pub Proposal is Json

pub table Decision | before: LinkStatus | after: LinkStatus {
  approve          | :pending           | :approved
  reject           | :pending           | :rejected
  revoke           | :approved          | :revoked
}

pub data Review { decision: Decision, version: Int? }
pub Review is Json

// ## What's kept

pub data Entered<T> { id: Int, by: Int, version: Int = 1, content: T }

// `version` and `items` are the contract's own. Each list is in the order of entry.
pub data Records {
  version: Int = 1,
  items: List<SheetLine>,
  bids: List<Entered<BidSheet>> = [],
  orders: List<Entered<OrderSheet>> = [],
  payments: List<Entered<PaymentSheet>> = [],
  links: List<Entered<Link>> = [],
}

pub fn Records.added(self) -> List<SheetLine> { @orders.flat_map(order => order.content.added) }
pub fn Records.lines(self) -> List<SheetLine> { @items + @added() }

pub fn Records.paid_for(self, code: Str) -> List<Paid> {
  @payments.flat_map(payment => payment.content.lines).filter(paid => paid.code == code)
}

fn Records.line(self, sheet: SheetLine) -> Line {
  SheetLine { code, description, unit, quantity, .. } = sheet
  paid = @paid_for(code)
  Line {
    code,
    description,
    unit,
    estimated: quantity,
    built: paid.sum(each => each.quantity),
    paid: paid.sum(each => each.amount),
  }
}

pub fn Records.ledger(self) -> Ledger {
  numbers = @payments.map(payment => payment.content.number)
  Ledger {
    items: @items.map(item => @line(item)),
    added: @added().map(line => @line(line)),
    links: @links.map(link => link.content),
    bids: @bids.map(bid => Bid {
      bidder: bid.content.bidder,
      is_winner: bid.content.is_winner,
      prices: Map.of(bid.content.prices, price => (price.code, price.unit_price)),
    }),
    is_final: @payments.any(
      last => last.content.is_final
        and every number in 1..last.content.number { numbers.has(number) }
    ),
  }
}

fn are_distinct<T: Key + Copy>(keys: [T]) -> Bool { Set.of(keys).size == keys.size }

fn Records.has_no_repeats(self) -> Bool {
  approved = @links.filter(link => link.content.status == :approved)
  are_distinct(@lines().map(line => line.code))
    and are_distinct(@bids.map(bid => bid.content.bidder.lower_ascii()))
    and are_distinct(@orders.map(order => order.content.number))
    and are_distinct(@payments.map(payment => payment.content.number))
    and are_distinct(approved.map(link => link.content.line))
    and @bids.count(bid => bid.content.is_winner) <= 1
}

fn Records.find(self, code: Str) -> SheetLine? {
  copy @lines().first_where(line => line.code == code)
}

fn Records.has_every_named_line(self) -> Bool {
  priced = @bids.flat_map(bid => bid.content.prices).map(each => each.code)
  changed = @orders.flat_map(order => order.content.changed).map(each => each.code)
  paid = @payments.flat_map(payment => payment.content.lines).map(each => each.code)
  (priced + changed + paid).all(code => @find(code) is not none)
}

fn Records.keeps_linked_lines_of(self, before: Records) -> Bool {
  live = before.links.filter(link => link.content.status is :pending | :approved)
  live.all(link => [link.content.line, link.content.item].all(code => {
    @find(code).map(line => (line.description, line.unit))
      == before.find(code).map(line => (line.description, line.unit))
  }))
}

pub fn Records.may_follow(self, before: Records) -> Bool {
  @has_no_repeats()
    and @has_every_named_line()
    and @keeps_linked_lines_of(before)
    and @payments.all(
      last => not last.content.is_final
        or @payments.all(other => other.content.number <= last.content.number)
    )
    and @lines().all(line => 0 <= @paid_for(line.code).sum(paid => paid.quantity) <= 1_000_000_000)
    and model.is_in_range(@ledger())
}

// A rejected or revoked link goes when either of its lines does.
pub fn Records.drop_loose_links(edit self) {
  codes = @lines().map(line => line.code)
  @links.retain(link => codes.has(link.content.line) and codes.has(link.content.item))
}
