// An agent's notes, and the replies to them.
import widgets/dialog { AlertDialog }
import ../../share/entries { Remark }
import ./layout { DialogButtons }

pub view Quote(author: Str, text: Text?) {
  if text is some(words) {
    <p class="remark quote"><strong>"{author}: "</strong>{words}</p>
  }
}

pub view RemarkDialog(
  title: Str,
  hint: Str,
  label: Str,
  accept: Str,
  children: view(),
  on.save: Remark,
  on.close,
) {
  fn save(remark: Remark) {
    await on.save(remark)
    await on.close()
  }

  <AlertDialog aria-label={title} on.close={on.close()}>
    <form data-never-store="" on.submit={await save(form)}>
      <hgroup><h2>{title}</h2><p>{hint}</p></hgroup>
      children()
      <div>
        <label>{label} <textarea name="remark" required autofocus></textarea></label>
      </div>
      <DialogButtons accept={accept} on.cancel={on.close()}/>
    </form>
  </AlertDialog>
}
