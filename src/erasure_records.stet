// Makes the events with which the command records how far an erasure has got.
import ./event { Address, Event, Side, Stamp }
import ./reading { Trace }

// `erase` was asked to erase this address's owner. That's in neither service's history, but a trace
// needs a service and a number, and either service would do. Real numbers begin at 1, so 0 can't be
// taken for one, and doesn't change where the next reading begins.
pub fn request(address: Address, at: Moment) -> Trace {
  Trace {
    side: :landing,
    seq: 0,
    at,
    is_trusted: false,
    actor: :other,
    address,
    kind: :erasure_requested,
  }
}

// A sync has begun to carry out this `erased` event. The record shares its service and its number.
pub fn take_up(report: Event, at: Moment) -> Trace {
  stamp = Stamp { ..report.stamp, at, is_trusted: false }
  Trace.of(Event { ..report, stamp, actor: :sync, kind: :erasure_taken_up })
}

// The person with these addresses has been erased.
pub fn finish(
  addresses: [Address],
  at: Moment,
  unreported: Set<(Side, Address)>,
  last_seq: fn(Side) -> Int,
) -> List<Trace> {
  var traces = List<Trace>()
  for address in addresses {
    // An event is only certainly after both of these if it's over five minutes later. They also
    // keep each service's last number, which may be that of an event that's about to be dropped.
    pair = Side.all.map(side => Trace {
      side,
      seq: last_seq(side),
      at,
      is_trusted: true,
      actor: :other,
      address: address.masked(),
      kind: :forgotten,
    })

    traces.extend(pair)
    for trace in pair {
      if unreported.has((trace.side, address)) { traces.push(Trace { ..trace, kind: :unreported }) }
    }

    // A change in the command's name links two addresses, and does nothing else.
    if address != addresses[0] {
      traces.push(Trace { ..pair[0], actor: :sync, kind: :address_changed(addresses[0].masked()) })
    }
  }

  traces
}
