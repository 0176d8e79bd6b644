// The fields for moving in and out, in an adult's home and in a landlord's answer.
import editing { Draft }
import ../../share/months { CalendarMonth, MonthName }
import ./layout { Field }

// `staying` labels the box that says that there's no month of moving out.
pub view MoveFields(
  edit moved_in: Draft<CalendarMonth>,
  edit moved_out: Draft<CalendarMonth?>,
  staying: Str,
) {
  <MonthFields label="moved in" month={edit @moved_in.name} year={edit @moved_in.year}/>
  <label>
    <input
      type="checkbox"
      checked={not @moved_out.is_on()}
      on.change={@moved_out.switch(not checked)}
    />
    {staying}
  </label>
  if @moved_out.is_on() {
    <MonthFields label="moved out" month={edit @moved_out.name} year={edit @moved_out.year}/>
  }
}

// Firefox and Safari have no picker for <input type="month">, so this is two fields.
view MonthFields(label: Str, edit month: Draft<MonthName>, edit year: Draft<months.Year>) {
  <div class="pair">
    <div>
      <label>
        "Month {label}"
        <select value={edit @month} required>
          <option value="">"Choose…"</option>
          for choice in MonthName.all { <option value={choice.name}>{choice.label}</option> }
        </select>
      </label>
    </div>
    <Field label="Year {label}" value={edit @year} inputmode="numeric" required autocomplete="off"/>
  </div>
}
