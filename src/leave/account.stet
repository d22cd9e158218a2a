// The days of one benefit level: a pot that's reserved for each parent, and one that they share.
import ./units { Eighths, Portion, Who }

pub type Pot {
  pub readonly entitlement: Eighths,
  pub readonly used: Eighths = 0,
  pub readonly remaining: Eighths,
  pub readonly expired: Eighths = 0,
}
  claim @used + @remaining + @expired == @entitlement

fn Pot.new(entitlement: Eighths) -> Pot { Pot { entitlement, remaining: entitlement } }

// Uses as much of `wanted` as remains, and returns how much that was.
fn Pot.draw(edit self, wanted: Portion) -> Portion {
  drawn = min(wanted, @remaining)
  @remaining -= drawn
  @used += drawn
  drawn
}

fn Pot.keep_at_most(edit self, limit: Eighths) {
  kept = min(limit, @remaining)
  @expired += @remaining - kept
  @remaining = kept
}

pub type Account {
  pub readonly reserved: [Pot; 2],
  pub readonly shared: Pot,
  pub readonly shared_used_by: [Eighths; 2] = [0, 0],
}
  claim @shared_used_by[0] + @shared_used_by[1] == @shared.used

  // A parent's own days are drawn before any shared ones, and expire after all of those.
  claim every who, own in @reserved { @shared_used_by[who] == 0 or own.used == own.entitlement }
  claim every own in @reserved { own.expired == 0 or @shared.remaining == 0 }

pub fn Account.new(reserved_each: Eighths, shared: Eighths) -> Account {
  Account { reserved: [Pot(reserved_each), Pot(reserved_each)], shared: Pot(shared) }
}

// What `remaining` returns, in arithmetic that can't overflow.
pub spec fn Account.unspent(self) -> Int {
  @reserved[0].remaining + @reserved[1].remaining + @shared.remaining
}

pub fn Account.remaining(self) -> Eighths {
  claim result == @unspent()

  @reserved[0].remaining + @reserved[1].remaining + @shared.remaining
}

pub spec fn Account.left_for(self, who: Who) -> Int { @reserved[who].remaining + @shared.remaining }

pub fn Account.has_days_for(self, who: Who) -> Bool {
  claim result == (@left_for(who) > 0)

  @reserved[who].remaining > 0 or @shared.remaining > 0
}

pub spec fn Account.used_by(self, who: Who) -> Int { @reserved[who].used + @shared_used_by[who] }

pub spec fn Account.entitlements(self) -> (Int, Int, Int) {
  (@reserved[0].entitlement, @reserved[1].entitlement, @shared.entitlement)
}

pub spec fn Account.expired(self) -> (Int, Int, Int) {
  (@reserved[0].expired, @reserved[1].expired, @shared.expired)
}

// Draws as much of `wanted` as this parent has a right to, and returns how much that was. Their own
// days go first, which leaves the most for the other parent.
pub fn Account.draw(edit self, who: Who, wanted: Portion) -> Portion {
  claim result == min(wanted, old @reserved[who].remaining + old @shared.remaining)
  claim @reserved[1 - who] == old @reserved[1 - who]
  claim if @reserved[who].remaining > 0 { @shared == old @shared }

  own = @reserved[who].draw(wanted)
  common = @shared.draw(wanted - own)
  @shared_used_by[who] += common
  own + common
}

// Lets all but `limit` expire. Shared days go first, and then those of the parent who has more
// left. The first parent keeps an odd eighth.
pub fn Account.keep_at_most(edit self, limit: Eighths) {
  claim @unspent() == min(limit, (old self).unspent())
  claim every who in 0..2 {
    @reserved[who].remaining >= min((old self).reserved[who].remaining, limit / 2)
  }

  @reserved[0].keep_at_most(max(limit.ceil_div(2), limit - @reserved[1].remaining))
  @reserved[1].keep_at_most(limit - @reserved[0].remaining)
  @shared.keep_at_most(limit - @reserved[0].remaining - @reserved[1].remaining)
}
