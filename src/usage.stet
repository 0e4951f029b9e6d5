// What each group has used, by month, and how a run's cooling loss is shared.
import json { Json }
import time
import unicode
import ./notices { Share }
import ./site { Litres, Name }

pub data Account { month: time.YearMonth, group: Name }

// All but `fills` are litres of liquid.
pub data Use { fills: Size = 0, delivered: Size = 0, flash: Size = 0, cooling: Size = 0 }

// What a group has received in one run.
pub data Received { group: Name, litres: Size }

pub type Ledger { pub readonly accounts: Map<Account, Use> = Map() }
pub Ledger is Json

pub fn Ledger.new() -> Ledger { Ledger {} }

pub fn account_of(group: Name, now: Moment) -> Account {
  claim result.group == group and result.month == time.date(now).year_month()

  Account { month: time.date(now).year_month(), group }
}

pub spec fn Ledger.total_delivered(self) -> Int { @accounts.values().sum(use => use.delivered) }
pub spec fn Ledger.total_cooling(self) -> Int { @accounts.values().sum(use => use.cooling) }

pub spec fn Ledger.use_of(self, account: Account) -> Use { @accounts.get(account) else Use {} }

// Whether `share` is within a litre of the exact part of `loss` that falls to `received` of
// `total`.
pub spec fn is_fair_share(share: Int, loss: Int, received: Int, total: Int) -> Bool {
  total == 0 or (share * total - loss * received).abs() < total
}

pub fn Ledger.book_fill(edit self, account: Account, delivered: Litres, flash: Litres) {
  claim @total_delivered() == (old self).total_delivered() + delivered
  claim @total_cooling() == (old self).total_cooling()

  // No other group pays for it.
  claim every other: Account {
    other == account or @accounts.get(other) == (old @accounts).get(other)
  }

  edit use = @accounts.get_or_insert(account, Use {})
  use.fills += 1
  use.delivered += delivered
  use.flash += flash
}

pub spec fn owed_by(group: Name, shares: [Share]) -> Int {
  shares.sum(share => if share.group == group { share.litres } else { 0 })
}

// Whether each of a run's groups has a share, and the shares are fair and add up to `loss`.
pub spec fn is_fair_split(shares: [Share], loss: Int, groups: [Received]) -> Bool {
  total = groups.sum(each => each.litres)
  shares.size == groups.size
    and shares.sum(share => share.litres) == loss
    and every at, each in groups {
      shares[at].group == each.group and is_fair_share(shares[at].litres, loss, each.litres, total)
    }
}

spec fn Ledger.is_after_shares(
  self,
  was: Ledger,
  account: Account,
  shares: [Share],
  now: Moment,
) -> Bool {
  before = was.use_of(account)
  after = @use_of(account)
  is_this_month = account.month == time.date(now).year_month()
  after == Use { ..before, cooling: after.cooling }
    and after.cooling
      == before.cooling + if is_this_month { owed_by(account.group, shares) } else { 0 }
}

// Books a run's cooling loss to its groups, and returns their shares.
pub fn Ledger.book_cooling(
  edit self,
  loss: Litres,
  groups: [Received],
  now: Moment,
) -> List<Share> {
  require not groups.is_empty()
  claim is_fair_split(result, loss, groups)
  claim @total_cooling() == (old self).total_cooling() + loss
  claim @total_delivered() == (old self).total_delivered()
  claim every account: Account { @is_after_shares(old self, account, result, now) }

  litres = share(loss, groups.map(each => each.litres))
  shares = List.filled_by(groups.size, at => Share { group: groups[at].group, litres: litres[at] })
  for at, each in shares {
    invariant @total_cooling() == (old self).total_cooling() + shares[..at].sum(done => done.litres)
    invariant @total_delivered() == (old self).total_delivered()
    invariant every account: Account { @is_after_shares(old self, account, shares[..at], now) }

    @accounts.get_or_insert(account_of(each.group, now), Use {}).cooling += each.litres
  }

  shares
}

type Whole = Decimal(0)

// Splits a loss in proportion to the litres received, or evenly if nobody received any. The litres
// left over from rounding down go to the largest remainders, and in a tie to the earlier group.
fn share(loss: Litres, received: [Size]) -> List<Litres> {
  require not received.is_empty()
  claim result.size == received.size and result.sum() == loss

  // Nobody pays a whole litre more or less than their exact part.
  spec total = received.sum()
  claim if total > 0 {
    every i in 0..received.size { (result[i] * total - loss * received[i]).abs() < total }
  }

  is_even = received.all(litres => litres == 0)
  weights: List<Int> = received.map(litres => if is_even { 1 } else { litres })
  shares = Whole.units(loss).split_by_weights(weights) else panic("a weight is positive")
  shares.map(each => each.units)
}

fn Use.add(edit self, other: Use) {
  @fills += other.fills
  @delivered += other.delivered
  @flash += other.flash
  @cooling += other.cooling
}

fn Use.row(self, title: Str) -> List<Text> {
  total = @delivered + @flash + @cooling
  [title, "{@fills}", "{@delivered}", "{@flash}", "{@cooling}", "{total}"]
}

// Returns a table of each group's use in one month, or in all of them.
pub fn Ledger.report(self, month: time.YearMonth?) -> Text {
  var by_group = Map<Text, Use>(), total = Use {}
  for account, use in @accounts {
    if month is some(wanted) and account.month != wanted { continue }
    by_group.get_or_insert(account.group, Use {}).add(use)
    total.add(use)
  }

  var rows: List<List<Text>> = [["group", "fills", "delivered", "flash", "cooling", "total"]]
  for group in by_group.keys().sorted() { rows.push(by_group[group].row(group)) }
  rows.push(total.row("all groups"))
  unicode.format_table(rows, [:left, :right, :right, :right, :right, :right])
}
