// All of a family's days: an account for each benefit level, and a count of those taken together.
import ./account { Account }
import ./scheme { Scheme }
import ./units { Eighths, Portion, full_day, overlap }

// What a parent asks to be paid for one day. `level` is a position in the scheme's levels.
pub data Request { level: Size, amount: Portion }

pub type Ledger {
  pub readonly accounts: List<Account>,
  pub readonly together_limit: Eighths,
  pub readonly together: Eighths = 0,
}
  claim @together <= @together_limit

pub fn Ledger.new(scheme: Scheme) -> Ledger {
  accounts = scheme.levels.map(level => {
    Account(level.reserved_days_each * full_day, level.shared_days * full_day)
  })

  Ledger { accounts, together_limit: scheme.together.days * full_day }
}

pub fn Ledger.remaining(self) -> Eighths { @accounts.sum(account => account.remaining()) }

spec fn unspent_in(accounts: [Account]) -> Int { accounts.sum(account => account.unspent()) }
pub spec fn Ledger.unspent(self) -> Int { unspent_in(@accounts) }

pub spec fn Ledger.has_limits_of(self, other: Ledger) -> Bool {
  @together_limit == other.together_limit
    and @accounts.size == other.accounts.size
    and every level, account in @accounts {
      account.entitlements() == other.accounts[level].entitlements()
    }
}

pub spec fn Ledger.has_draws_of(self, other: Ledger) -> Bool {
  @together == other.together
    and @accounts.size == other.accounts.size
    and every level, account in @accounts {
      every who in 0..2 { account.used_by(who) == other.accounts[level].used_by(who) }
    }
}

// Draws one day for both parents, and returns what each is paid. When there isn't enough for both,
// or they can't be paid together, the first parent comes first.
pub fn Ledger.draw(edit self, requests: [Request; 2], may_overlap: Bool) -> [Portion; 2] {
  require requests[0].level < @accounts.size and requests[1].level < @accounts.size
  claim result[0] <= requests[0].amount and result[1] <= requests[1].amount
  claim result[0] == requests[0].amount or not @accounts[requests[0].level].has_days_for(0)
  claim result[0] == min(requests[0].amount, (old @accounts)[requests[0].level].left_for(0))
  claim if result[1] < requests[1].amount and @accounts[requests[1].level].has_days_for(1) {
    result[0] + result[1] >= full_day and (not may_overlap or @together == @together_limit)
  }

  claim may_overlap or result[0] + result[1] <= full_day
  claim @together == old @together + overlap(result[0], result[1])
  claim @unspent() == (old self).unspent() - result[0] - result[1]
  claim @has_limits_of(old self)
  claim every level, account in @accounts { account.expired() == (old @accounts)[level].expired() }
  claim every level, account in @accounts {
    every who in 0..2 {
      account.used_by(who) - (old @accounts)[level].used_by(who)
        == if requests[who].level == level { result[who] } else { 0 }
    }
  }

  first = @accounts[requests[0].level].draw(0, requests[0].amount)
  allowed_overlap = if may_overlap { min(first, @together_limit - @together) } else { 0 }
  allowed = min(requests[1].amount, full_day - first + allowed_overlap)
  second = @accounts[requests[1].level].draw(1, allowed)
  @together += overlap(first, second)
  [first, second]
}

// Lets all but `limit` expire, keeping the earlier levels first.
pub fn Ledger.keep_at_most(edit self, limit: Eighths) {
  claim @unspent() == min(limit, (old self).unspent())
  claim @has_limits_of(old self) and @has_draws_of(old self)

  // A level keeps all that the earlier ones leave room for.
  claim every level, account in old @accounts {
    @accounts[level].unspent()
      == min(account.unspent(), max(limit - unspent_in((old @accounts)[..level]), 0))
  }

  var room = limit
  for done, edit account in @accounts {
    invariant limit - room == unspent_in(@accounts[..done])
    invariant limit - room == min(limit, unspent_in((old @accounts)[..done]))

    account.keep_at_most(room)
    room -= account.remaining()
  }
}
