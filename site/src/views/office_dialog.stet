// The office's own figures, to change before the day starts and to read afterward.
import fields
import icons { Icon }
import extra/data_table { column }
import widgets/dialog
import ../room
import ../sim/office_forms { Field, OfficeForm }
import ../sim/offices { Group }
import ../words/office_words { problem_text, summary }

data GroupRow { group: Group }
pub GroupRow is fields.Fields

pub view OfficeButton(...button) {
  <button on.click={room.open_dialog(:office)} ...><Icon name={icons.users}/>"Our donors"</button>
}

pub view OfficeDialog() {
  if room.now == 0 { <OfficeEditor/> } else { <OfficeFigures/> }
}

view OfficeEditor() {
  var form = OfficeForm(room.office)
  live office = @form.office()

  fn save() {
    if @office is some(office) {
      room.revise(:set_office(office))
    } else if @form.first_mistake() is some(field) {
      Window.focus(id_of(field))
    }
  }

  <dialog.AlertDialog class="office-dialog" aria-label="Our donors" on.close={room.close_dialog()}>
    <form on.submit={save()}>
      <hgroup>
        <h2>"Our donors"</h2>
        <p>"The rehearsal and its forecast are drawn from these. Saving keeps your plan."</p>
      </hgroup>
      <GroupTable>
        view figure(field) { <Entry form={edit @form} field={field}/> }
      </GroupTable>
      <div class="others">
        <div>
          <label for={id_of(:failing)}>"Payments that fail"</label>
          <Entry form={edit @form} field={:failing}/>
        </div>
        <button type="button" on.click={@form = OfficeForm(offices.sample)}>
          "Fill in the sample"
        </button>
      </div>
      <footer>
        <p class="summary" role="status">
          if @office is some(office) {
            {summary(office)}
          } else {
            "Correct the marked figures to see what they come to."
          }
        </p>
        <button type="button" on.click={room.close_dialog()}>"Cancel"</button>
        <button class="primary">"Save"</button>
      </footer>
    </form>
  </dialog.AlertDialog>
}

view Entry(edit form: OfficeForm, field: Field) {
  live problem = @form.problem(field)

  <div class="entry">
    <input
      id={id_of(field)}
      inputmode="numeric"
      autocomplete="off"
      aria-label={label_of(field)}
      aria-invalid={@problem is not none}
      aria-describedby={if @problem is none { none } else { "{id_of(field)}-problem" }}
      value={edit @form.typed(field)}
    />
    if @problem is some(problem) {
      <small id="{id_of(field)}-problem" class="danger">{problem_text(problem)}</small>
    }
  </div>
}

view OfficeFigures() {
  form = OfficeForm(room.office)

  <dialog.Dialog class="office-dialog" aria-label="Our donors" on.close={room.close_dialog()}>
    <div class="stack">
      <hgroup>
        <h2>"Our donors"</h2>
        <p>"These can be changed only at 6 am. Go back to then, or start over."</p>
      </hgroup>
      <GroupTable>
        view figure(field) { {form.typed(field)} }
      </GroupTable>
      <p class="failing">"Payments that fail: {form.typed(:failing)}"</p>
      <footer>
        <p class="summary">{summary(room.office)}</p>
        <button autofocus on.click={room.close_dialog()}>"Close"</button>
      </footer>
    </div>
  </dialog.Dialog>
}

view GroupTable(figure: view(Field)) {
  live columns = [
    column("group", "Group", sortable: false),
    column("people", "People", sortable: false, has_data: false),
    column("gifts", "Gifts expected without appeals", sortable: false, has_data: false),
    column("usual_gift", "Usual gift", sortable: false, has_data: false),
  ]
  live table = data_table.table(
    Group.all.map(group => GroupRow { group }),
    row => "{row.group.name}",
    @columns,
  )

  <data_table.Table table={@table} label="Groups of donors" class="groups">
    view cell(row, name) {
      match name {
        "people" => figure(:people(row.group))
        "gifts" => figure(:gifts(row.group))
        "usual_gift" => figure(:usual_gift(row.group))
        else => <strong>{row.group.title}</strong>
      }
    }
  </data_table.Table>
}

fn label_of(field: Field) -> Text {
  match field {
    :people(group) => "{group.title}: people"
    :gifts(group) => "{group.title}: gifts expected without appeals"
    :usual_gift(group) => "{group.title}: usual gift"
    :failing => "Payments that fail"
  }
}

fn id_of(field: Field) -> HtmlName {
  match field {
    :people(group) => "people-{group.name}"
    :gifts(group) => "gifts-{group.name}"
    :usual_gift(group) => "usual-gift-{group.name}"
    :failing => "failing"
  }
}
