// Where each rupee of a fee is. All amounts are whole rupees.
import server/store

const max_fee = 1_000_000_000

pub type Rupees = Int where 0 <= it <= max_fee
pub type Fee = Int where 1 <= it <= max_fee
pub type HoldPercent = Int where 1 <= it <= 100

// The fee for one finished repair.
pub type Payment {
  pub readonly fee: Fee,

  // The part that came from an earlier contractor's held money. The society pays the rest.
  pub readonly recovered: Rupees,
  pub readonly released: Rupees,
  pub readonly held: Rupees,
  pub readonly forfeited: Rupees,
}
  claim @fee == @released + @held + @forfeited
  claim @recovered <= @fee

pub Payment is store.Row

pub fn Payment.new(fee: Fee, hold_percent: HoldPercent, recovered: Rupees = 0) -> Payment {
  require recovered <= fee

  claim result.fee == fee and result.recovered == recovered and result.forfeited == 0

  // The held part is rounded up, by less than a rupee, so even the smallest fee has one.
  claim 0 <= result.held * 100 - fee * hold_percent < 100
  claim result.held > 0

  held = (fee * hold_percent).ceil_div(100)
  Payment { fee, recovered, released: fee - held, held, forfeited: 0 }
}

pub fn Payment.paid_by_society(self) -> Rupees { @fee - @recovered }

pub fn Payment.release(edit self) {
  claim @held == 0 and @released == old @released + old @held and @forfeited == old @forfeited

  @released += @held
  @held = 0
}

pub fn Payment.release_beyond(edit self, kept: Rupees) {
  claim @held == min(old @held, kept) and @forfeited == old @forfeited

  amount = max(@held - kept, 0)
  @released += amount
  @held -= amount
}

// Puts held money toward a replacement's fee, and returns how much that was.
pub fn Payment.forfeit_toward(edit self, replacement_fee: Fee) -> Rupees {
  claim @forfeited == old @forfeited + result and @held == old @held - result

  // The society pays nothing until the held money has run out.
  claim result == replacement_fee or @held == 0

  // The contractor loses no more than the replacement costs, and nothing that they've been paid.
  claim result <= replacement_fee and @released == old @released

  amount = min(@held, replacement_fee)
  @held -= amount
  @forfeited += amount
  amount
}
