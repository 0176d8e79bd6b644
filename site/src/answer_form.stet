// The fields of a landlord's answer, whether he types it or the agent does.
import editing { Draft }
import ../../share/answers { Answer, OnTime, RentAgain }
import ./home_form { MonthFields }

// A new form starts with all of its questions showing.
pub fn show_every_question(edit answer: Draft<Answer>) {
  answer.tenancy.switch(true)
  answer.tenancy.moved_out.switch(true)
}

pub view AnswerFields(edit answer: Draft<Answer>) {
  <label>
    <input
      type="checkbox"
      checked={not @answer.tenancy.is_on()}
      on.change={@answer.tenancy.switch(not checked)}
    />
    "Never my tenant"
  </label>
  if @answer.tenancy.is_on() {
    <MonthFields
      label="moved in"
      month={edit @answer.tenancy.moved_in.name}
      year={edit @answer.tenancy.moved_in.year}
    />
    <label>
      <input
        type="checkbox"
        checked={not @answer.tenancy.moved_out.is_on()}
        on.change={@answer.tenancy.moved_out.switch(not checked)}
      />
      "Still there"
    </label>
    if @answer.tenancy.moved_out.is_on() {
      <MonthFields
        label="moved out"
        month={edit @answer.tenancy.moved_out.name}
        year={edit @answer.tenancy.moved_out.year}
      />
    }
    <div>
      <label>
        "Was the rent on time?"
        <select value={edit @answer.tenancy.on_time} required>
          <option value="">"Choose…"</option>
          for choice in OnTime.all { <option value={choice.name}>{choice.label}</option> }
        </select>
      </label>
    </div>
    <div>
      <label>
        "Would you rent to them again?"
        <select value={edit @answer.tenancy.rent_again} required>
          <option value="">"Choose…"</option>
          for choice in RentAgain.all { <option value={choice.name}>{choice.label}</option> }
        </select>
      </label>
    </div>
  }
  <div><label>"Comment (optional)" <textarea value={edit @answer.comment}></textarea></label></div>
}
