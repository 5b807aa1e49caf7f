import ../rules/change { Change }
import ../rules/records { Id }
import ../rules/text { filled }
import ../state
import ./frame { Frame, RemoveButton }

pub view ProgramEditor(id: Id) {
  live saved = state.records.programs.get(id)
  var name = @saved else ""

  fn change() -> Change? { :save_program(id, try filled(@name)) }

  <Frame
    title={if @saved is none { "Add a program" } else { "Rename a program" }}
    change={change()}
  >
    <label>"Name" <input value={edit @name}/></label>
    view actions() {
      if @saved is some(program) {
        <RemoveButton what="“{program}”" change={:remove_program(id)}/>
      }
    }
  </Frame>
}
