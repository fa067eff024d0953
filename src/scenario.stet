// What an operator asks the simulator to do.
import graph
import ./clock { Period, Seconds }
import ./faults { Fault, Risk, Target, Trap }
import ./message { AreaId, Draft, HostId }

// `areas` are those that it carries from the start.
pub data Site { name: Text, neighbors: List<HostId> = [], areas: List<AreaId> = [] }

// `hosts` has all that ever carry it, in the order that they were declared.
pub data Area { name: Text, hosts: List<HostId> = [] }

pub type Action =
  | write(HostId, Draft)
  | join(HostId, AreaId)
  | call(caller: HostId, callee: HostId)
  | prune(HostId)
  | purge(HostId, AreaId)
  | crash(HostId, downtime: Period)
  | cut(HostId, HostId, Period)
  | trap(Target, Trap)
  | randomly(Fault, Risk)
  | calm

// An action at `start`. With a period, it happens again after each one, up to and including
// `until`.
pub data Order { start: Seconds, period: Period? = none, until: Seconds? = none, action: Action }

pub data Scenario {
  // A HostId is a position in this list.
  sites: List<Site> = [],
  // An AreaId is a position in this list.
  areas: List<Area> = [],
  record_limit: Size = 16,
  seed: Int = 1,
  orders: List<Order> = [],
  end: Seconds = 0,
}

pub fn Scenario.name(self, host: HostId) -> Str { @sites[Int(host)].name }

pub fn Scenario.area(self, id: AreaId) -> read Area { @areas[Int(id)] }

pub fn Scenario.hosts(self) -> List<HostId> { List.filled_by(@sites.size, index => HostId(index)) }

// The sets of an area's hosts that the links among them connect. Hosts are in the order that they
// were declared, and groups in the order of their first hosts.
pub fn Scenario.groups(self, area: Area) -> List<List<HostId>> {
  var groups = List<List<HostId>>(), ungrouped = Set.of(area.hosts)
  for first in area.hosts {
    if not ungrouped.has(first) { continue }
    group = graph.reachable(
      [first],
      host => @sites[Int(host)].neighbors.filter(neighbor => ungrouped.has(neighbor)),
    )
    for host in group { ungrouped.swap_remove(host) }
    groups.push(group.keys().sorted_by(host => Int(host)))
  }

  groups
}

// One for each `join` line.
pub fn Scenario.joins(self) -> List<(HostId, AreaId)> {
  @orders.filter_map(order => if order.action is :join(host, area) { (host, area) } else { none })
}

// One for each `lose`, `delay` or `repeat` line, in the order of the file.
pub fn Scenario.traps(self) -> List<(Target, Trap)> {
  @orders.filter_map(order => if order.action is :trap(target, trap) {
    (target, trap)
  } else {
    none
  })
}
