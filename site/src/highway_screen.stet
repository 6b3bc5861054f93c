// One highway, with its table of landmarks.
import calls
import fields
import icons { Icon }
import router
import extra/data_table { DataTable }
import widgets/dialog
import ../../share/road { Km, Landmark }
import ../../src/account
import ../../src/highways { ListedHighway }
import ../../src/landmarks
import ./closures { CloseEntranceDialog, ClosureList }
import ./highway_forms { EditHighwayDialog }
import ./highways_screen { Strips }
import ./landmark_forms { EditLandmarkDialog, NewLandmarkDialog, PasteDialog }
import ./layout { KindIcon, Shell, Shield }
import ./words

view HighwayScreen(id: Text) at "/highways/{id}" in Shell {
  live me = await Server.account.me()
  live highway = await Server.highways.one(id)
  live may_edit = @me.duties.has(:supervise)

  route = @highway.route

  <title>{route.name}</title>
  <header>
    <hgroup>
      <h1 class="titled"><Shield name={route.name}/>"{route.low_end} – {route.high_end}"</h1>
      <p>{words.summary(route, @highway.landmarks)}</p>
    </hgroup>
    if @may_edit { <HighwayButtons highway={@highway} key={@highway.id}/> }
  </header>
  <div class="card stack"><Strips highway={@highway}/></div>
  <ClosureList highway={@highway} may_edit={@may_edit}/>
  <LandmarkTable highway={@highway} may_edit={@may_edit}/>
}

view HighwayButtons(highway: ListedHighway) {
  live decision = calls.deciding_on(highway)
  var is_editing = false
  var is_adding = false
  var is_pasting = false

  action remove() {
    skip if running

    question = "Remove the {highway.route.name} and its landmarks?"
    if await dialog.confirm(question, accept: "Remove", is_destructive: true) {
      await Server.highways.remove(@decision.seen)
      router.push("/highways")
    }
  }

  <div class="row">
    <button class="ghost" on.click={remove()}>"Remove highway"</button>
    <button class="ghost" on.click={@is_editing = true}>"Edit highway"</button>
    <button class="ghost" on.click={@is_pasting = true}>"Paste a list"</button>
    <button class="primary" on.click={@is_adding = true}>
      <Icon name={icons.plus}/>"Add a landmark"
    </button>
  </div>
  if @is_editing {
    <EditHighwayDialog highway={highway} on.close={@is_editing = false}/>
  }
  if @is_pasting {
    <PasteDialog highway={highway} on.close={@is_pasting = false}/>
  }
  if @is_adding {
    <NewLandmarkDialog highway={highway} on.close={@is_adding = false}/>
  }
}

data Row { id: Text, km: Km, name: Text, looks: Text, kind: Text, sides: Text, entrance: Text }
Row is fields.Fields

fn rows_of(highway: ListedHighway) -> List<Row> {
  highway.landmarks.map(landmark => Row {
    id: landmark.id,
    km: landmark.km,
    name: landmark.name,
    looks: landmark.looks,
    kind: words.kind_title(landmark.kind),
    sides: words.sides_title(highway.route, landmark.sides),
    entrance: words.sides_title(highway.route, landmark.entrance),
  })
}

fn columns_for(may_edit: Bool) -> List<data_table.Column> {
  var columns: List<data_table.Column> = [
    data_table.column("name", "Landmark", also_shows: ["looks"]),
    data_table.column("km", "Km", numeric: true, cell_class: "km"),
    data_table.column("kind", "Kind", filter: true),
    data_table.column("sides", "Direction", filter: true, cell_class: "sides"),
    data_table.column("entrance", "Entrance", cell_class: "entrance"),
  ]

  if may_edit {
    columns.push(data_table.actions_column("Change", width: 128))
  }

  columns
}

view LandmarkTable(highway: ListedHighway, may_edit: Bool) {
  live rows = rows_of(highway)
  live columns = columns_for(may_edit)
  live table = data_table.table(@rows, row => row.id, @columns, default_sort: "km")

  <DataTable table={@table} label="Landmarks" empty="No landmarks are listed yet.">
    view cell(row, field) {
      landmark = highway.landmarks.first_where(it => it.id == row.id) else return
      match field {
        "name" => <LandmarkName landmark={landmark}/>
        "actions" => <LandmarkButtons highway={highway} landmark={landmark} key={landmark.id}/>
        else => "{@table.cell_text(row, field)}"
      }
    }
  </DataTable>
}

view LandmarkName(landmark: Landmark) {
  <span class="titled">
    <KindIcon kind={landmark.kind}/>
    <span>{landmark.name}<small class="aside">{landmark.looks}</small></span>
  </span>
}

view LandmarkButtons(highway: ListedHighway, landmark: Landmark) {
  live decision = calls.deciding_on(landmark)
  var is_editing = false
  var is_closing = false

  action remove() {
    skip if running

    if await dialog.confirm("Remove {landmark.name}?", accept: "Remove", is_destructive: true) {
      await Server.landmarks.remove(highway.id, @decision.seen)
    }
  }

  <span class="row-buttons">
    if landmark.entrance is not none {
      <button
        class="ghost icon small"
        aria-label="Close the entrance at {landmark.name}"
        data-tip="Close the entrance"
        on.click={@is_closing = true}
      >
        <Icon name={icons.construction}/>
      </button>
    }
    <button
      class="ghost icon small"
      aria-label="Edit {landmark.name}"
      on.click={@is_editing = true}
    >
      <Icon name={icons.pencil}/>
    </button>
    <button class="ghost icon small" aria-label="Remove {landmark.name}" on.click={remove()}>
      <Icon name={icons.trash_2}/>
    </button>
  </span>
  if @is_editing {
    <EditLandmarkDialog highway={highway} landmark={landmark} on.close={@is_editing = false}/>
  }
  if @is_closing {
    <CloseEntranceDialog highway={highway} landmark={landmark} on.close={@is_closing = false}/>
  }
}
