// Shows an adult the entries that the agent has returned, and how to answer each.
import calls
import icons { Icon }
import ../../share/corrections { Revision }
import ../../src/correcting
import ../../src/my_part { Part }
import ./own_entries { EntryEditor }
import ./remarks { Quote, RemarkDialog }

pub view ReturnedEntries(part: Part) {
  <h2>"{part.overview.agent} returned {part.returned.size.with_noun("entry", "entries")}"</h2>
  <ul class="entries" aria-label="Returned entries">
    for revision in part.returned { <ReturnedEntry part={part} revision={revision}/> }
  </ul>
}

view ReturnedEntry(part: Part, revision: Revision) {
  live id = part.overview.id
  live decision = calls.deciding_on(revision)
  live is_open = part.may_change and revision.needs_answer()
  var is_editing = false
  var is_replying = false

  <li class="entry" class.returned={@is_open} tabindex="-1">
    <span class="mark">
      <Icon name={if @is_open { icons.undo_2 } else { icons.check }}/>
    </span>
    <div class="words">
      <h3>{revision.title()}</h3>
      <Quote author={part.overview.agent} text={revision.note}/>
      <Quote author="You" text={revision.reply}/>
    </div>
    <span class="badge {if @is_open { "danger" } else { "success" }}">
      {if @is_open { "Needs an answer" } else { outcome(revision) }}
    </span>
    <div class="row more">
      if part.may_change {
        if revision.after is not none {
          <button
            class="small"
            aria-label="Correct {revision.title()}"
            on.click={@is_editing = true}
          >
            "Correct it"
          </button>
        }
        <button
          class="small"
          aria-label="Reply about {revision.title()}"
          on.click={@is_replying = true}
        >
          if revision.reply is none { "Reply" } else { "Replace my reply" }
        </button>
      }
      if @is_editing and revision.after is some(entry) {
        <EntryEditor id={@id} entry={entry} on.close={@is_editing = false}/>
      }
      if @is_replying {
        <RemarkDialog
          title="Reply about “{revision.title()}”"
          hint="{part.overview.agent} gets this when the application is submitted again."
          label="Your reply"
          accept="Save"
          on.save={await Server.correcting.reply(@id, @decision.seen, value)}
          on.close={@is_replying = false}
        >
          <Quote author={part.overview.agent} text={revision.note}/>
        </RemarkDialog>
      }
    </div>
  </li>
}

// What its adult did about an entry that needs no answer from them.
pub fn outcome(revision: Revision) -> Literal {
  if revision.before is none { return "Added" }
  if revision.after is none { return "Removed" }
  if revision.is_only_a_reply() { return "Replied" }

  // Old data: an entry that was answered with only a space ends here too (src/old_data.stet).
  "Changed"
}
