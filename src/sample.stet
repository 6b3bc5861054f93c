// A made-up highway, so that a new desk can try the app before it lists its own.
import server/backend { Tx }
import ../share/road { Highway, Kind, Km, Landmark, Looks, Name, Route, Sides, Stretch }
import ./access
import ./highways
import ./state { State }

const route = Route {
  name: "R7",
  low_end: "Saltmouth",
  high_end: "Highmoor",
  extent: Stretch { low: 0, high: 96 },
}

// Each has its kind, name, kilometer, sides, entrance and looks.
const rows: List<(Kind, Name, Km, Sides, Sides?, Looks)> = [
  (:exit, "Exit 1 Saltmouth Docks", 0, :both, :both, "Container cranes"),
  (:bridge, "Estuary Bridge", 5.8, :both, none, "Long bridge with white cables"),
  (:exit, "Exit 2 Airport", 11.4, :both, :both, "Planes crossing overhead"),
  (:service_area, "Marsh Lane Services", 17.2, :up, none, "Green fuel station and a truck park"),
  (:exit, "Exit 3 Reedham", 23, :both, :both, "Furniture store with a yellow roof"),
  (:bridge, "Canal Aqueduct", 28.6, :both, none, "Brick arches, with boats above the road"),
  (:exit, "Exit 4 Oxley", 34.5, :both, :down, "Water tower"),
  (:service_area, "Windmill Services", 40.3, :both, none, "Old windmill beside a diner"),
  (:exit, "Exit 5 Thornbury", 46.8, :both, :both, "Football stadium"),
  (:bridge, "Red Kite Footbridge", 52.1, :both, none, "Red steel arch"),
  (:service_area, "Pinewood Rest Area", 57.7, :down, none, "Picnic tables, and no fuel"),
  (:exit, "Exit 6 Quarry Road", 63.2, :both, :both, "Pale cliffs and a conveyor belt"),
  (:bridge, "Blackwater Viaduct", 70.9, :both, none, "High over a gorge, with windsocks"),
  (:service_area, "Summit Services", 77.4, :both, :both, "Glass restaurant over the road"),
  (:exit, "Exit 7 Coldwell", 83, :both, :up, "Wind turbines"),
  (:bridge, "Deer Crossing", 89.3, :both, none, "Wide bridge with trees on top"),
  (:exit, "Exit 8 Highmoor", 96, :both, :both, "Cathedral spire"),
]

// Returns the highway's id.
export mutation load(edit db: State, edit tx: Tx) -> Text {
  access.permit(tx.role, :supervise)
  id = tx.new_id()
  highways.check_names(db, id, route)
  var landmarks = List<Landmark>()
  for row in rows {
    (kind, name, km, sides, entrance, looks) = row
    landmarks.push(Landmark { id: tx.new_id(), kind, name, km, sides, entrance, looks })
  }

  db.highways.insert(id, Highway { route, landmarks })
  id
}
