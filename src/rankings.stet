// Ranks a shared core's tenants in four ways, so that the core never has to search them.
//
// A change to a tenant is followed by one of three updates. Each is proved to leave all four keys
// up to date. The last two run for every buffer, so they skip the keys that can't have changed.
//
//   What changed             Update               Keys that it sets
//   Anything                 update               all
//   Its period and budget    update_period_end    period end, priority
//   What it has left         update_credit        allowance, priority
import ./tenant { Tenant }
import ./tournament { Entry, Tournament, no_key }

// A tenant that has retired has `no_key` in all four.
pub type Rankings {
  pub readonly period_ends: Tournament,
  pub readonly priorities: Tournament,
  pub readonly allowances: Tournament,
  pub readonly periods: Tournament,
}
  claim @priorities.keys.size == @period_ends.keys.size
  claim @allowances.keys.size == @period_ends.keys.size
  claim @periods.keys.size == @period_ends.keys.size

pub spec fn Rankings.slots(self) -> Int { @period_ends.keys.size }

// Whether a slot's keys are up to date.
pub spec fn Rankings.agree_with(self, slot: Int, tenant: Tenant) -> Bool {
  0 <= slot < @slots()
    and @period_ends.keys[slot] == tenant.period_end
    and @priorities.keys[slot] == tenant.priority()
    and @allowances.keys[slot] == allowance_key(tenant)
    and @periods.keys[slot] == period_key(tenant)
}

fn allowance_key(tenant: Tenant) -> Int {
  if tenant.is_retired() { no_key } else { tenant.allowance }
}

// A tournament finds the smallest key, so periods count down from `no_key`, which stands for 0.
fn period_key(tenant: Tenant) -> Int {
  if tenant.is_retired() { no_key } else { no_key - tenant.mix.period }
}

// Returns 0 if every tenant has retired.
pub fn Rankings.longest_period(self) -> Int { no_key - @periods.first().key }

pub fn Rankings.first_period_end(self) -> Entry { @period_ends.first() }

// Its key is `no_key` if no buffer is waiting.
pub fn Rankings.most_urgent(self) -> Entry { @priorities.first() }

pub fn Rankings.least_allowance(self) -> Entry { @allowances.first() }

pub fn Rankings.of(tenants: [Tenant]) -> Rankings {
  claim result.slots() == tenants.size
  claim every slot, tenant in tenants { result.agree_with(slot, tenant) }

  Rankings {
    period_ends: Tournament.of(tenants.map(tenant => tenant.period_end)),
    priorities: Tournament.of(tenants.map(tenant => tenant.priority())),
    allowances: Tournament.of(tenants.map(tenant => allowance_key(tenant))),
    periods: Tournament.of(tenants.map(tenant => period_key(tenant))),
  }
}

// Whether this slot has the tenant's keys, and the others have those that they had.
pub spec fn Rankings.are_updated(self, before: Rankings, slot: Int, tenant: Tenant) -> Bool {
  0 <= slot < before.slots()
    and @period_ends.keys == before.period_ends.keys.with_item_at(slot, tenant.period_end)
    and @priorities.keys == before.priorities.keys.with_item_at(slot, tenant.priority())
    and @allowances.keys == before.allowances.keys.with_item_at(slot, allowance_key(tenant))
    and @periods.keys == before.periods.keys.with_item_at(slot, period_key(tenant))
}

internal inline fn Rankings.update(edit self, slot: Size, tenant: Tenant) {
  proved require slot < @slots()
  claim @are_updated(old self, slot, tenant)

  @period_ends.update(slot, tenant.period_end)
  @priorities.update(slot, tenant.priority())
  @allowances.update(slot, allowance_key(tenant))
  @periods.update(slot, period_key(tenant))
}

internal inline fn Rankings.update_period_end(edit self, slot: Size, tenant: Tenant) {
  proved require slot < @slots(), @periods.keys[slot] == period_key(tenant)
  proved require @allowances.keys[slot] == allowance_key(tenant)
  claim @are_updated(old self, slot, tenant)

  @period_ends.set(slot, tenant.period_end)
  @priorities.set(slot, tenant.priority())
}

// Returns true if the tenant's priority has changed.
internal inline fn Rankings.update_credit(edit self, slot: Size, tenant: Tenant) -> ignorable Bool {
  proved require slot < @slots(), @periods.keys[slot] == period_key(tenant)
  proved require @period_ends.keys[slot] == tenant.period_end, not tenant.is_retired()
  claim @are_updated(old self, slot, tenant)
  claim result == (tenant.priority() != (old @priorities.keys)[slot])

  @allowances.update(slot, tenant.allowance)
  @priorities.update(slot, tenant.priority())
}

// Adds a slot with no keys, and moves the later ones up by one.
internal fn Rankings.insert(edit self, slot: Size) {
  proved require slot <= @slots()

  @period_ends.insert(slot, no_key)
  @priorities.insert(slot, no_key)
  @allowances.insert(slot, no_key)
  @periods.insert(slot, no_key)
}
