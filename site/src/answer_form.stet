// The fields of a landlord's answer, whether he types it or the agent does.
import editing { Draft }
import ../../share/answers { OnTime, RentAgain, Tenancy }
import ../../share/entries { Remark }
import ./move_fields { MoveFields }

// A new form starts with all of its questions showing.
pub fn show_every_question(edit tenancy: Draft<Tenancy?>) {
  tenancy.switch(true)
  tenancy.moved_out.switch(true)
}

pub view AnswerFields(edit tenancy: Draft<Tenancy?>, edit comment: Draft<Remark?>) {
  fn set_never(is_never: Bool) {
    @tenancy.switch(not is_never)
    if not is_never and @tenancy.moved_in.value() is none { show_every_question(edit @tenancy) }
  }

  <label>
    <input type="checkbox" checked={not @tenancy.is_on()} on.change={set_never(checked)}/>
    "Never my tenant"
  </label>
  if @tenancy.is_on() {
    <MoveFields
      moved_in={edit @tenancy.moved_in}
      moved_out={edit @tenancy.moved_out}
      staying="Still there"
    />
    <div>
      <label>
        "Was the rent on time?"
        <select value={edit @tenancy.on_time} required>
          <option value="">"Choose…"</option>
          for choice in OnTime.all { <option value={choice.name}>{choice.label}</option> }
        </select>
      </label>
    </div>
    <div>
      <label>
        "Would you rent to them again?"
        <select value={edit @tenancy.rent_again} required>
          <option value="">"Choose…"</option>
          for choice in RentAgain.all { <option value={choice.name}>{choice.label}</option> }
        </select>
      </label>
    </div>
  }
  <div><label>"Comment (optional)" <textarea value={edit @comment}></textarea></label></div>
}
