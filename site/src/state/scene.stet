// The world as it stands at the playhead.
import ../rules/asset { AssetId, Place }
import ../rules/blame { Cause }
import ../rules/phase { Phase, phase_at }
import ./playhead
import ./session

// An asset that has a place. `late_for` is the cause, if it's in view and isn't ready.
pub data Prop { id: AssetId, place: Place, phase: Phase, is_in_view: Bool, late_for: Cause? }

pub live camera = session.recording.route.pose_at(playhead.now)

pub live missing = session.arrivals.filter(arrival => arrival.missing.has(playhead.now))

pub live props = find_props()

fn find_props() -> List<Prop> {
  causes = Map.of(@missing, arrival => (arrival.id, arrival.cause()))
  var found = List<Prop>()
  for id, asset in session.recording.catalog.assets {
    place = asset.place else continue
    phase = phase_at(session.recording.catalog, id, playhead.now)
    found.push(Prop {
      id,
      place,
      phase,
      is_in_view: asset.visible.has(playhead.now),
      late_for: causes.get(id),
    })
  }

  found
}
