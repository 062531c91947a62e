// Keeps each change that a seller asked for until it takes effect, so that the report can count
// those that never did.
import /src/nodes/ads { Action, AdId, Change }
import ./cluster { Happening }

data Account { lifetime: Duration, expires_at: Moment, unmet: List<Action> = [] }

pub type Ledger { accounts: Map<AdId, Account> = Map() }
pub data Unmet { lapsed: List<Action> = [], pending: List<Action> = [] }

pub fn Ledger.new() -> Ledger { Ledger {} }

spec fn copies(actions: [Action], action: Action) -> Int { actions.count(each => each == action) }

// How many such changes to this ad have been asked for and haven't taken effect.
spec fn Ledger.owed(self, ad: AdId, action: Action) -> Int {
  if @accounts.get(ad) is some(account) { copies(account.unmet, action) } else { 0 }
}

// A seller can change only an ad that has been submitted.
pub fn Ledger.observe(edit self, happening: Happening, now: Moment) {
  // Each request is entered once, and is crossed off only by taking effect.
  claim every ad: AdId, action: Action {
    was = (old self).owed(ad, action)
    @owed(ad, action) == match happening {
      :asked(:change(id, _, asked)) if id == ad and asked == action => was + 1
      :told(:changed(done)) if done.ad == ad and done.action == action and was > 0 => was - 1
      else => was
    }
  }

  match happening {
    :asked(:post(ad)) => if not @accounts.has(ad.id) {
      @accounts[ad.id] = Account { lifetime: ad.lifetime, expires_at: ad.listed_at + ad.lifetime }
    }
    :asked(:change(ad, _, action)) => @accounts[ad].unmet.push(action)
    :told(:changed(change)) => @cross_off(change, now)
    else => {}
  }
}

// A change that nobody asked for is the audit's business.
fn Ledger.cross_off(edit self, change: Change, now: Moment) {
  edit account = @accounts.get(change.ad) else return
  if account.unmet.find(change.action) is some(at) { account.unmet.remove(at) }
  if change.action is :renew { account.expires_at = now + account.lifetime }
}

pub fn Ledger.unmet(self, now: Moment) -> Unmet {
  // Whatever is left is in exactly one of the two lists.
  claim every action: Action {
    copies(result.lapsed, action) + copies(result.pending, action)
      == @accounts.values().sum(account => copies(account.unmet, action))
  }

  var unmet = Unmet {}
  for _, account in @accounts {
    edit list = if now >= account.expires_at { unmet.lapsed } else { unmet.pending }
    list.extend(account.unmet)
  }

  unmet
}
