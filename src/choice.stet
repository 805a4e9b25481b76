// Chooses one shift's settings for a draft, and gathers the blockers of the fields that it leaves
// short.
import ./allocation { Allocation }
import ./blame
import ./farm { Farm }
import ./outlook { Outlook }
import ./relief
import ./reserves { Aim }
import ./routes { Network }
import ./shortfalls { Blocker }
import ./trial { Shift, Trial }

// What one shift's settings have to serve, and keep to.
pub data Task {
  outlook: read Outlook,
  network: read Network,
  ample_farm: read Farm,
  targets: [Int],
  aims: [Aim],
  may_drain: Bool,
}

// There's a list of blockers for each field.
pub data Choice { trial: Trial, blockers: List<List<Blocker>> }

// `earlier` has the blockers of the shift before.
pub fn Task.choose(self, shift: Shift, earlier: [List<Blocker>]) -> Choice {
  quick = with_leeway(@outlook, shift, @aims)
  var allocation = Allocation.new(quick, @network, shift)
  var blockers = allocation.share_out(@targets, @aims, @may_drain)

  // The leeway is only an estimate, so this is its check.
  if @outlook.lacks_room(shift.until, allocation.trial.water()) is not none {
    allocation = Allocation.new(@outlook, @network, shift)
    blockers = allocation.share_out(@targets, @aims, @may_drain)
  }

  ample = Outlook { ..copy @outlook, farm: @ample_farm }
  blame.add_blockers_past_sources(allocation.supply(@targets), ample, edit blockers)
  blame.add_room_blockers(allocation.supply(@targets), earlier, edit blockers)
  Choice { trial: allocation.trial, blockers }
}

fn with_leeway(outlook: Outlook, shift: Shift, aims: [Aim]) -> Outlook {
  if shift.until >= outlook.ceilings.until() { return outlook }

  // A field may end the shift with all of its rain, and a portion may overshoot by a millimetre.
  wanted = List.filled_by(aims.size, at => {
    field = outlook.farm.fields[at]
    max(aims[at].full, shift.opening.shown[at] + field.rain(shift.from) * shift.hours())
      + field.litres_at(1)
  })

  Outlook { ..outlook, leeway: relief.leeway(outlook, shift.until / shift.hours(), wanted) }
}
