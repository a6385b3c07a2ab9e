// Who the collector's customers are, and what their plans give them.
part of collector

pub data Changes { customers: Size, added: Size, removed: Size }

// Makes these the customers, between two rounds. The terms in its claims are in promises.stet.
pub fn Collector.set_customers(edit self, customers: Map<Text, Weight>) -> Changes {
  claim every name: Text { @positions.has(name) == customers.has(name) }
  claim every name, _ in customers { @has_plan(name, customers) }
  claim @limits == old @limits and @unknown_customer_lines == old @unknown_customer_lines

  // **No line is lost.** Even a removed customer's lines go on waiting for the disk.
  claim backlog.holds_the_same(old @backlog, @backlog)

  // **No savings are gained,** except by a new customer.
  claim every name, _ in customers { stays_or_starts(old self, self, name) }

  // **Unchanged files change nothing** for a customer or its sites.
  claim every name, weight in customers {
    if (old self).has_share(name, weight, customers.values().sum(each => Int(each))) {
      leaves_alone(old self, self, name)
    }
  }

  removed = @positions.keys().filter(name => not customers.has(name))
  for at, name in removed {
    invariant every other: Text {
      if removed[..at].has(other) {
        not @positions.has(other)
      } else {
        leaves_alone(old self, self, other)
      }
    }

    @remove_customer(name)
  }

  prove every name: Text {
    if customers.has(name) { leaves_alone(old self, self, name) } else { not @positions.has(name) }
  }

  staying = @positions.size
  total_weight = customers.values().sum(weight => Int(weight))
  var rooms = Map<Text, Size>()
  for name, weight in customers {
    invariant every other: Text { customers.has(other) or not @positions.has(other) }
    invariant every other, _ in customers {
      not _rest.has(other) or leaves_alone(old self, self, other)
    }

    invariant every other, _ in customers {
      _rest.has(other) or stays_or_starts(old self, self, other)
    }

    invariant every other, its_weight in customers {
      _rest.has(other) or @has_share(other, its_weight, total_weight)
    }

    invariant every other, its_weight in customers {
      _rest.has(other)
        or is_part_of(@limits.backlog, its_weight, total_weight, rooms.get(other) else 0)
    }

    @set_share(name, weight, total_weight)
    rooms[name] = @limits.backlog * weight / total_weight
  }

  @backlog.set_own_rooms(rooms)
  @unit_share = @limits.budget / total_weight
  Changes { customers: customers.size, added: customers.size - staying, removed: removed.size }
}

// The last customer moves into the position that's freed.
fn Collector.remove_customer(edit self, name: Str) {
  claim not @positions.has(name) and changes_only(old self, self, name)

  position = @positions.swap_remove(name) else return
  if position < @positions.size { @positions[@positions.key_at(position)] = position }
  @shares.swap_remove(position)
  @meters.swap_remove(position)
  @unlisted_sites[name] = @site_positions.swap_remove(position).keys()
}

// Adds the customer if it's new.
fn Collector.set_share(edit self, name: Str, weight: Weight, total_weight: Int) {
  require total_weight > 0
  claim @has_share(name, weight, total_weight) and stays_or_starts(old self, self, name)
  claim changes_only(old self, self, name)

  per_second = @limits.budget * weight / total_weight

  // However small its share is, a customer can save up for the longest line.
  burst = max(per_second * @limits.burst.ms() / 1000, lines.max_cost)
  if @positions.get(name) is some(position) {
    @shares[position].change(weight, per_second)
    @meters[position].resize(burst)
    return
  }

  var meter = Meter(burst), known = Map<Text, Size>()
  for site in @unlisted_sites.swap_remove(name) else [] {
    _ = site_position(edit known, edit meter, site)
  }

  @positions[name] = @meters.size
  @shares.push(Share(weight, per_second, unspent: burst))
  @meters.push(meter)
  @site_positions.push(known)
}

// What a customer's plan gives it. `share` is in bytes a second.
pub data Plan { customer: Text, weight: Weight, share: Size, burst: Size }

pub fn Collector.plan_of(self, customer: Str) -> Plan? {
  position = try @positions.get(customer)
  share = @shares[position]
  Plan { customer, weight: share.weight, share: share.per_second, burst: @meters[position].burst }
}

// Every customer's plan, in order of name.
pub fn Collector.plans(self) -> List<Plan> {
  @positions.keys().sorted().filter_map(customer => @plan_of(customer))
}
