// The machines that all of the hosts run on. Only this module can give a host an input, or crash or
// restart it.
import ./clock { Seconds }
import ./host { Host, Input, Output }
import ./message { HostId }
import ./scenario { Site }
import ./store { Store }

// All that's left of a host that has crashed is its disk.
type Machine = up(Host) | down(disk: Store, until: Seconds)

fn Machine.store(self) -> read Store {
  match self {
    :up(host) => host.store
    :down(disk, _) => disk
  }
}

// These two move the disk from one state to the other, since a backlog can be too large to copy.
fn Machine.stopped(take self, back_at: Seconds) -> Machine {
  match take self {
    :up(host) => :down(host.into_store(), back_at)
    :down(disk, until) => :down(disk, max(until, back_at))
  }
}

fn Machine.started(take self) -> Machine {
  match take self {
    :up(host) => :up(host)
    :down(disk, _) => :up(Host.start(disk))
  }
}

// A HostId is a position in `machines`.
pub type Fleet { machines: List<Machine> }

pub fn Fleet.new(sites: [Site], record_limit: Size) -> Fleet {
  Fleet {
    machines: List.filled_by(sites.size, index => {
      Machine.up(Host.start(Store(HostId(index), sites[index].neighbors, record_limit)))
    }),
  }
}

pub fn Fleet.store(self, id: HostId) -> read Store { @machines[Int(id)].store() }

pub fn Fleet.is_up(self, id: HostId) -> Bool { @machines[Int(id)] is :up(_) }

pub fn Fleet.is_due_to_restart(self, id: HostId, now: Seconds) -> Bool {
  @machines[Int(id)] is :down(_, until) and until <= now
}

pub fn Fleet.give(edit self, id: HostId, input: Input) -> Output {
  :up(host) = edit @machines[Int(id)] else panic("a host that's down is given nothing")
  host.handle(input)
}

// A host that's already down stays down until the later of its two times.
pub fn Fleet.crash(edit self, id: HostId, back_at: Seconds) {
  edit machine = @machines[Int(id)]
  machine = machine.stopped(back_at)
}

pub fn Fleet.restart(edit self, id: HostId) {
  edit machine = @machines[Int(id)]
  machine = machine.started()
}
